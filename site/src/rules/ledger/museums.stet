// Adds, corrects and deletes museums.
part of ledger

pub fn Ledger.add_museum(edit self, museum: Museum) -> MuseumId {
  claim if succeeds {
    @museums.get(result) == museum and not (old @museums).has(result)
  }

  @check_code(museum.code, apart_from: none)
  id = MuseumId(@next_id)
  @next_id += 1
  @museums[id] = museum
  id
}

pub fn Ledger.correct_museum(edit self, id: MuseumId, shown: Museum, museum: Museum) {
  claim if succeeds { (old @museums).get(id) == shown }
  claim every other, before in old @museums {
    @museums.get(other) == if succeeds and other == id { museum } else { before }
  }

  if not @museums.has(id) { fail Refusal.gone }
  if @museums[id] != shown { fail Refusal.has_changed }
  @check_code(museum.code, apart_from: id)
  @museums[id] = museum
}

fn Ledger.check_code(self, code: Str, apart_from: MuseumId?) {
  if @museums.any((id, it) => id != apart_from and unicode.equals_no_case(it.code, code)) {
    fail Refusal.code_is_taken(code)
  }
}

pub fn Ledger.remove_museum(edit self, id: MuseumId, shown: Museum) {
  claim if succeeds { (old @museums).get(id) == shown }
  claim every other, before in old @museums {
    @museums.get(other) == if succeeds and other == id { none } else { before }
  }

  if @museums.get(id) != shown { fail Refusal.not_deleted }
  if @loans.any((_, loan) => loan.museum == id) { fail Refusal.has_loans }
  @museums.retain((other, _) => other != id)
}
