// Puts beetles in shipping boxes.
import ./counting { Line, count_up, listed }
import ./ids { LotId }
import ./names
import ./specimen { Specimen }

pub type BoxSize = Int where it >= 1, "A box holds at least one beetle."

// A specimen that's been taken out of its lot, and remembers which that was.
pub data Beetle { lot: LotId, specimen: Specimen }

pub data ShippingBox { lines: List<Line<Beetle>> }

fn Beetle.is_primary(self) -> Bool { @specimen.status.is_primary }

pub fn ShippingBox.count(self) -> Int { @lines.sum(line => line.count) }

pub fn ShippingBox.beetles(self) -> List<Beetle> {
  @lines.flat_map(line => List.filled(line.count, line.item))
}

pub fn ShippingBox.has_primary_types(self) -> Bool { @lines.any(line => line.item.is_primary()) }

pub spec fn ShippingBox.is_unmixed(self) -> Bool {
  every one in @lines {
    every other in @lines {
      one.item.specimen.status.is_primary == other.item.specimen.status.is_primary
    }
  }
}

pub spec fn total_in(boxes: [ShippingBox]) -> Int {
  boxes.sum(box => box.lines.sum(line => line.count))
}

// Each beetle is in one box, no box is empty or overfull, and each primary type has its own line.
spec fn are_packed(boxes: [ShippingBox], beetles: [Beetle], size: Int) -> Bool {
  total_in(boxes) == beetles.size
    and every like: Beetle {
      boxes.sum(box => listed(box.lines, like)) == beetles.count(it => it == like)
    }
    and every box in boxes {
      1 <= box.lines.sum(line => line.count) <= size and every line in box.lines {
        beetles.has(line.item)
          and line.count >= 1
          and (line.count == 1 or not line.item.specimen.status.is_primary)
      }
    }
}

pub spec fn fewest_boxes(beetles: [Beetle], size: BoxSize) -> Int {
  primary = beetles.count(it => it.specimen.status.is_primary)
  primary.ceil_div(size) + (beetles.size - primary).ceil_div(size)
}

// Primary types come first, in boxes of their own, where nothing that works loose can break them.
// The rest fill their boxes in order of name.
pub fn pack(beetles: [Beetle], size: BoxSize) -> List<ShippingBox> {
  claim are_packed(result, beetles, size)
  claim every box in result { box.is_unmixed() }

  // No spare box is used.
  claim result.size == fewest_boxes(beetles, size)

  ranks = names.ranks(beetles.map(it => it.specimen.name))
  in_order = beetles.sorted_by(it => it.specimen.list_order(ranks))
  types = in_order.filter(it => it.is_primary())
  others = in_order.filter(it => not it.is_primary())
  (first, rest) = (fill(types, size), fill(others, size))
  prove types.size + others.size == beetles.size
  prove types.size == beetles.count(it => it.specimen.status.is_primary)
  prove first.size + rest.size == fewest_boxes(beetles, size)
  prove total_in(first + rest) == total_in(first) + total_in(rest)
  prove every like: Beetle {
    types.count(it => it == like) + others.count(it => it == like)
      == in_order.count(it => it == like)
  }

  prove every like: Beetle {
    in_order.count(it => it == like) == beetles.count(it => it == like)
  }

  prove every it in types { beetles.has(it) }
  prove every it in others { beetles.has(it) }
  first + rest
}

fn fill(beetles: [Beetle], size: BoxSize) -> List<ShippingBox> {
  claim are_packed(result, beetles, size)
  claim result.size == beetles.size.ceil_div(size)

  var boxes = List<ShippingBox>(), start = 0
  while start < beetles.size {
    invariant are_packed(boxes, beetles[..start], size)
    invariant start == min(boxes.size * size, beetles.size) and (boxes.size - 1) * size < start

    end = start + min(size, beetles.size - start)
    boxes.push(ShippingBox { lines: count_up(beetles[start..end], it => it.is_primary()) })
    start = end
  }

  boxes
}
