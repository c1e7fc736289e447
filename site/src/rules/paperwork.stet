// Who lent the beetles, and on what terms.
import time { Date }
import ./boxes { BoxSize }
import ./ids { MuseumId }

// `code` is the short name that labels and papers use, such as "NHMUK".
pub data Museum {
  code: Text,
  name: Text,
  curator: Text = "",
  address: Text = "",
  box_size: BoxSize = 24,
}

pub data Terms {
  number: Text,
  due: Date,
  // What the museum has said that the borrower may keep.
  permission: Text = "",
}

pub data Loan {
  museum: MuseumId,
  terms: Terms,
  // The numbers of the lots that were deleted after a sent list had shown them.
  struck: List<Int> = [],
}

// A loan's lots are numbered in order from 1, passing over the numbers that have been struck.
pub fn lot_number(lots_before: Int, struck: [Int]) -> Int {
  var number = lots_before + 1
  for gone in struck.sorted() {
    if gone <= number { number += 1 }
  }

  number
}

// Where a lot is on its museum's paperwork, as in "E-114, lot 2".
pub fn lot_title(loan_number: Str, number: Int) -> Text { "{loan_number}, lot {number}" }
