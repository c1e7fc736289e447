// Turns a heap of beetles into the lines of a list, such as "12 × Agra lucens".

pub data Line<T> { item: T, count: Int }

// How many items that are equal to `like` the lines account for.
pub spec fn listed<T: Equal>(lines: [Line<T>], like: T) -> Int {
  lines.sum(line => if line.item == like { line.count } else { 0 })
}

// Gives equal items one line, in the order that they first appear. An item that `stands_alone`
// never shares its line.
pub fn count_up<T: Equal + Copy + Owned>(
  items: [T],
  stands_alone: pure fn(T) -> Bool,
) -> List<Line<T>> {
  claim result.sum(line => line.count) == items.size
  claim every line in result {
    items.has(line.item)
      and line.count == if stands_alone(line.item) { 1 } else { items.count(it => it == line.item) }
  }

  claim every like: T { listed(result, like) == items.count(it => it == like) }
  claim every item in items { result.any(line => line.item == item) }

  var lines = List<Line<T>>()
  for done, item in items {
    invariant every line in lines {
      items.has(line.item)
        and line.count
          == if stands_alone(line.item) { 1 } else { items[..done].count(it => it == line.item) }
    }

    invariant every like: T { listed(lines, like) == items[..done].count(it => it == like) }
    invariant every i in 0..lines.size {
      every j in 0..i {
        lines[i].item != lines[j].item or stands_alone(lines[i].item)
      }
    }

    if not stands_alone(item) and lines.find_last_where(line => line.item == item) is some(at) {
      lines[at].count += 1
    } else {
      lines.push(Line { item, count: 1 })
    }
  }

  lines
}

expect count_up([7, 0, 3, 7, 0, 7], it => it == 0).map(line => (line.item, line.count))
  == [(7, 3), (0, 1), (3, 1), (0, 1)]

expect count_up(List<Int>(), _ => false).is_empty()
