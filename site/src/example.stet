// The loans that a first visit shows. The museums and the species are made up.
import time { Date }
import ./rules/ids { LoanId, LotId }
import ./rules/ledger { Ledger }
import ./rules/lot { Count, Entry }
import ./rules/paperwork { Museum, Terms }
import ./rules/specimen { Fate, Specimen, Status }

// The dates follow `today`, so that there's always one loan overdue and one due soon.
pub fn example_ledger(today: Date) -> Ledger {
  var ledger = Ledger()
  ledger.borrower = "Dr. Ines Marlowe\nDepartment of Zoology\n3 College Green, Ashby"
  {
    borrow_from_kestrel_bay(edit ledger, today)
    borrow_from_valdoro(edit ledger, today)
    borrow_from_thornleigh(edit ledger, today)
  } catch _ {
    panic("the example breaks a rule")
  }

  ledger
}

fn borrow_from_kestrel_bay(edit ledger: Ledger, today: Date) {
  museum = ledger.add_museum(Museum {
    code: "KBM",
    name: "Kestrel Bay Museum",
    curator: "Dr. Miriam Okafor, Entomology",
    address: "14 Harbor Parade\nKestrel Bay 7012",
  })

  permission = "One paratype of each new species (letter from M. Okafor)"
  first = ledger.add_loan(museum, Terms { number: "E-114", due: after(today, -12), permission })
  carabids = borrow(edit ledger, first, 48, "Carabidae", "Peru, canopy fogging")
  name(edit ledger, carabids, 1, "Agra lucens", :returned, status: :holotype, note: "♂, KBM 40217")
  name(edit ledger, carabids, 6, "Agra lucens", :returned, status: :paratype)
  name(edit ledger, carabids, 1, "Agra lucens", :kept, status: :paratype)
  name(edit ledger, carabids, 11, "Lebia nebulosa", :returned)
  name(edit ledger, carabids, 9, "Calleida vespertina", :held)
  longhorns = borrow(edit ledger, first, 17, "Cerambycidae", "Peru, at light")
  name(edit ledger, longhorns, 8, "Oreodera fumosa", :returned)
  name(edit ledger, longhorns, 5, "Colobothea tigrina", :held)
  jewels = borrow(edit ledger, first, 14, "Buprestidae", "Bolivia, on felled trees")
  name(edit ledger, jewels, 8, "Agrilus smaragdulus", :held)
  name(edit ledger, jewels, 6, "Chrysobothris ardens", :held)

  second = ledger.add_loan(museum, Terms { number: "E-231", due: after(today, 290) })
  more = borrow(edit ledger, second, 26, "Carabidae", "Ecuador, flight traps")
  name(edit ledger, more, 4, "Lebia nebulosa", :returned)
}

fn borrow_from_valdoro(edit ledger: Ledger, today: Date) {
  museum = ledger.add_museum(Museum {
    code: "MHNV",
    name: "Museo de Historia Natural de Valdoro",
    curator: "Dr. Tomás Quispe",
    address: "Avenida de los Cedros 220\nValdoro",
  })

  permission = "Up to three duplicates from any long series"
  loan = ledger.add_loan(museum, Terms { number: "P-0931", due: after(today, 23), permission })
  carabids = borrow(edit ledger, loan, 36, "Carabidae", "Cloud forest, 1,800 m")
  name(edit ledger, carabids, 5, "Agra lucens", :returned, status: :paratype)
  name(edit ledger, carabids, 1, "Agra noctiluca", :held, status: :holotype, note: "♀, MHNV 882")
  name(edit ledger, carabids, 7, "Agra noctiluca", :held, status: :paratype)
  name(edit ledger, carabids, 10, "Lebia nebulosa", :held)
  weevils = borrow(edit ledger, loan, 44, "Curculionidae", "On palm flowers")
  name(edit ledger, weevils, 17, "Cholus palmarum", :returned)
  name(edit ledger, weevils, 3, "Cholus palmarum", :kept)
  name(edit ledger, weevils, 12, "Heilipus ocellifer", :held)
  scarabs = borrow(edit ledger, loan, 21, "Scarabaeidae", "Baited pitfalls")
  name(edit ledger, scarabs, 13, "Canthon cupreolus", :held)
}

fn borrow_from_thornleigh(edit ledger: Ledger, today: Date) {
  museum = ledger.add_museum(Museum {
    code: "TUIC",
    name: "Thornleigh University Insect Collection",
    curator: "Priya Raman, Collection Manager",
    address: "Wallace Building, Room 12\nThornleigh",
  })

  loan = ledger.add_loan(museum, Terms { number: "L-07", due: after(today, 160) })
  _ = borrow(edit ledger, loan, 52, "Staphylinidae", "Panama, sifted leaf litter")
  leaf_beetles = borrow(edit ledger, loan, 30, "Chrysomelidae", "Costa Rica, swept")
  name(edit ledger, leaf_beetles, 12, "Platyphora gemmata", :held)
}

fn borrow(edit ledger: Ledger, loan: LoanId, borrowed: Count, label: Str, details: Str) -> LotId {
  ledger.add_lot(loan, Entry { label, details, borrowed })
}

fn name(
  edit ledger: Ledger,
  lot: LotId,
  count: Count,
  species: Str,
  fate: Fate,
  status: Status = :ordinary,
  note: Str = "",
) {
  unsorted = Specimen { name: ledger.lots[lot].entry.label }
  ledger.assign(lot, unsorted, count, Specimen { name: species, status, note, fate })
}

fn after(today: Date, days: Int) -> Date {
  today.plus_days(days) else panic("the calendar goes on for longer than that")
}
