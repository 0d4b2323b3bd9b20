// The search that cuts a message into boxes, and a box into lines. Whatever the costs say, it can't
// lose or reorder an item.

// Faults are compared first, so no saving in points ever pays for one.
pub data Cost { faults: Int = 0, points: Int = 0 }
Cost is Ordered

// A part that could begin at some item, and would stop just before `end`.
pub data Offer { end: Int, cost: Cost }

// Cuts items into the parts that cost the least in all. The items from `kept_from` on all stay in
// the last part. Where nothing is offered, a part is as short as it's allowed to be.
pub fn cheapest_split<T: Copy + Equal>(
  items: [T],
  kept_from: Size,
  offers: fn(Int) -> List<Offer>,
) -> List<List<T>> {
  claim result.flat_map(part => part) == items
  claim every part in result { part.size > 0 }
  claim if kept_from < items.size {
    result.size > 0 and result[result.size - 1].ends_with(items[kept_from..])
  }

  // Each part was offered, or else is as short as it's allowed to be.
  claim every at, part in result {
    part.size == 1
      or (at + 1 == result.size and part.size <= items.size - kept_from)
      or any start in 0..items.size {
        any offer in offers(start) {
          start < offer.end <= items.size and part == items[start..offer.end]
        }
      }
  }

  ends = cheapest_ends(items.size, kept_from, offers)
  var parts = List<List<T>>(), start = 0
  while start < items.size {
    // The parts so far are just the items so far, and only the last can reach the kept ones.
    invariant 0 <= start <= items.size and parts.flat_map(part => part) == items[..start]
    invariant start <= kept_from
      or (parts.size > 0
        and start == items.size
        and parts[parts.size - 1].ends_with(items[kept_from..]))

    parts.push(items[start..ends[start]].list())
    start = ends[start]
  }

  parts
}

// For each item, where a part that begins there should end. It works back from the last item, so
// the cost of all that follows a part is already known.
fn cheapest_ends(count: Size, kept_from: Size, offers: fn(Int) -> List<Offer>) -> List<Int> {
  claim result.size == count
  claim every start, end in result { can_cut(start, end, count, kept_from) }
  claim every start, end in result {
    end == (if start < kept_from { start + 1 } else { count })
      or any offer in offers(start) { offer.end == end }
  }

  var ends = List.filled(count, count), costs = List.filled(count + 1, Cost {})
  for start in reverse 0..count {
    var best: Offer? = none
    for offer in offers(start) {
      if not can_cut(start, offer.end, count, kept_from) { continue }
      cost = offer.cost.plus(costs[offer.end])
      if best is none or (best is some(other) and cost <= other.cost) {
        best = Offer { end: offer.end, cost }
      }
    }

    shortest = if start < kept_from { start + 1 } else { count }
    chosen = best else Offer { end: shortest, cost: costs[shortest] }
    (ends[start], costs[start]) = (chosen.end, chosen.cost)
  }

  ends
}

fn can_cut(start: Int, end: Int, count: Int, kept_from: Int) -> Bool {
  start < end <= count and (end <= kept_from or end == count)
}

fn Cost.plus(self, other: Cost) -> Cost {
  Cost { faults: @faults + other.faults, points: @points + other.points }
}
