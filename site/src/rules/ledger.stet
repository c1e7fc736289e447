// All that one taxonomist has borrowed. Only its methods can change it. They're in ledger/, by
// subject, and each has to keep the claims below.
//
// A method that corrects or deletes takes what she was `shown`. Another tab may have changed that
// since, or undone it and given its id to something else.
import json { Json }
import time { Date }
import unicode
import ./filing { agrees_with_lots, are_settled_by, earlier_list_agrees, new_list_agrees }
import ./ids { LoanId, LotId, MuseumId, ShipmentId }
import ./lot {
  Count, Entry, Lot, is_corrected, is_put_back, is_redetermined, is_renamed, is_reopened,
  is_reported, is_settled_by, settled,
}
import ./names { alphabetical_order }
import ./numbering { lot_title, number_lots }
import ./packing { PackingList, Shipment, packing_list }
import ./paperwork { Loan, Museum, Terms }
import ./primary_types {
  can_name_a_type, check_new_types, check_type_name, has_type, new_types_keep_unique,
  renaming_moves_a_type, types_are_unique,
}
import ./refusal { Refusal }
import ./specimen { Specimen }

part ledger/museums, ledger/loans, ledger/lots, ledger/lot_numbers
part ledger/naming, ledger/redetermining, ledger/shipping

pub type Ledger {
  // Her name and address, for the packing lists.
  pub borrower: Text = "",
  pub readonly museums: Map<MuseumId, Museum> = Map(),
  pub readonly loans: Map<LoanId, Loan> = Map(),
  pub readonly lots: Map<LotId, Lot> = Map(),
  pub readonly shipments: Map<ShipmentId, Shipment> = Map(),
  next_id: Int = 1,
}
  claim every id, _ in @museums { Int(id) < @next_id }
  claim every id, loan in @loans { Int(id) < @next_id and @museums.has(loan.museum) }
  claim every id, _ in @shipments { Int(id) < @next_id }
  // A lot belongs to the museum that made its loan.
  claim every id, lot in @lots {
    Int(id) < @next_id and @loans.get(lot.loan)?.museum == lot.owner
  }
  // No name has two primary types, even in different museums' lots.
  // allow(slow-guard): the inner loop only runs for primary types, which are few.
  claim types_are_unique(@lots)
  // A settled beetle's shipment is on file, and went to its own museum.
  claim every _, lot in @lots {
    every it in lot.specimens {
      if it.settled_by is some(by) { @shipments.get(by)?.museum == lot.owner }
    }
  }
  // So is one that reported a beetle that's been put back.
  claim every _, lot in @lots {
    every it in lot.retractions { @shipments.get(it.reported_by)?.museum == lot.owner }
  }
  // Each shipment has settled just as many beetles of each lot as its list says.
  // allow(slow-guard): the browser only has room for some thousands of filed rows.
  claim every id, shipment in @shipments { agrees_with_lots(id, shipment, @lots) }
  // No change gives a species a second primary type, or a type a name that isn't a species'. This
  // is about changes, since saved work may have such types already.
  claim every method {
    every name: Text {
      if has_type(@lots, name) and not has_type(old @lots, name) {
        can_name_a_type(@lots, name, apart_from: name)
      }
    }
  }
  // Nothing, renaming included, moves a lot to another museum or another loan.
  claim every method {
    every id, before in old @lots {
      if @lots.get(id) is some(after) { after.owner == before.owner and after.loan == before.loan }
    }
  }
  // A lot is never forgotten once a list has settled any of it.
  claim every method {
    every id, before in old @lots { @lots.has(id) or not before.has_shipped() }
  }
  // Only sending and reopening can touch a filed list.
  claim every method except [send, reopen] { identical(@shipments, old @shipments) }
  // Only those, and putting back, can touch what a list said of a beetle, or has yet to take back.
  claim every method except [send, reopen, put_back] {
    every id, lot in @lots {
      if (old @lots).get(id) is some(before) {
        settled(lot) == settled(before) and lot.retractions == before.retractions
      } else {
        not lot.has_shipped()
      }
    }
  }
  // Beetles only leave the record if their lot or loan is deleted, or their paperwork is corrected.
  claim every method except [correct_lot, remove_lot, remove_loan] {
    every id, before in old @lots { @lots.get(id)?.entry == before.entry }
  }
  // They only join it when a lot is added or corrected.
  claim every method except [add_lot] {
    every id, _ in @lots { (old @lots).has(id) }
  }
  // No other change, such as one to a museum or a loan, alters a lot.
  claim every method except [assign, redetermine, put_back, rename, send, reopen, correct_lot] {
    every id, before in old @lots { not @lots.has(id) or @lots[id] == before }
  }
  // A loan stays with its museum, and only an edit of its terms moves its due date.
  claim every method except [correct_loan, remove_loan, remove_lot] {
    every id, before in old @loans { @loans.get(id) == before }
  }
  // A lot's owner is only an id, so the name and address behind it have to stay put too.
  claim every method except [correct_museum, remove_museum] {
    every id, before in old @museums { @museums.get(id) == before }
  }

// A saved ledger is only read if it meets the claims above, and those of its lots.
pub Ledger is Json

pub fn Ledger.new() -> Ledger { Ledger {} }
