import ./fixtures { agra, carabid, holotype }

type Kind = named | unsorted | primary

fn beetle(kind: Kind, lot: Int = 1) -> Beetle {
  specimen = match kind {
    :named => agra
    :unsorted => carabid
    :primary => holotype
  }

  Beetle { lot: LotId(lot), specimen }
}

fn contents(box: ShippingBox) -> Text {
  box.lines.map(line => "{line.count} {line.item.specimen.description()}").join(", ")
}

test "the holotype has its own box, and a long series runs on into the next" {
  beetles = List.filled(4, beetle(:unsorted)) + List.filled(7, beetle(:named)) + [beetle(:primary)]
  expect pack(beetles, 5).map(contents)
    == ["1 Agra lucens (holotype)", "5 Agra lucens", "2 Agra lucens, 3 Carabidae", "1 Carabidae"]
}

test "one species from two lots has a line for each" {
  beetles = [beetle(:named, lot: 1), beetle(:named, lot: 2), beetle(:named, lot: 1)]
  expect pack(beetles, 5).map(contents) == ["2 Agra lucens, 1 Agra lucens"]
}

test "each beetle is packed once, in as few boxes as keep the types apart" (
  kinds: List<(Kind, Bool)>,
  size: BoxSize,
) {
  beetles = kinds.map(((kind, is_first)) => beetle(kind, lot: if is_first { 1 } else { 2 }))
  boxes = pack(beetles, size)
  unpacked = boxes.flat_map(box => box.lines.flat_map(line => List.filled(line.count, line.item)))
  expect unpacked.size == beetles.size
  for one in beetles {
    expect unpacked.count(it => it == one) == beetles.count(it => it == one)
  }

  types = kinds.count(((kind, _)) => kind == :primary)
  expect boxes.size == types.ceil_div(size) + (kinds.size - types).ceil_div(size)
  expect boxes.filter(box => box.has_primary_types()).sum(box => box.count()) == types
}
