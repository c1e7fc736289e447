// Who lent the beetles, and on what terms.
import time { Date }
import ./boxes { BoxSize }
import ./ids { MuseumId }

// `code` is the short name that labels and papers use, such as "NHMUK".
pub data Museum {
  code: Text,
  name: Text,
  curator: Text = "",
  address: Text = "",
  box_size: BoxSize = 24,
}

pub data Terms {
  number: Text,
  due: Date,
  // What the museum has said that the borrower may keep.
  permission: Text = "",
}

pub data Loan {
  museum: MuseumId,
  terms: Terms,
  // The numbers of the lots that were deleted after a sent list had shown them.
  struck: List<Int> = [],
}
