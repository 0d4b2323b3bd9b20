// The search that cuts a message into boxes, and a box into lines. Whatever the costs say, it can't
// lose or reorder an item.

// Faults are compared first, so no saving in points ever pays for one.
pub data Cost { faults: Int = 0, points: Int = 0 }
Cost is Ordered

// A part that could begin at some item, and would stop just before `end`.
pub data Offer { end: Int, cost: Cost }

// Cuts items into the parts that cost the least in all. The items from `tail_start` on, such as a
// question, all stay in the last part. Where nothing is offered, a part is as short as it's allowed
// to be. There are no more parts than `limit`, or if that can't be done, as few as there can be.
pub fn cheapest_split<T: Copy + Equal>(
  items: [T],
  tail_start: Size,
  offers: fn(Int) -> List<Offer>,
  limit: Size? = none,
) -> List<List<T>> {
  claim result.flat_map(part => part) == items
  claim every part in result { part.size > 0 }
  claim if tail_start < items.size {
    result.size > 0 and result[result.size - 1].ends_with(items[tail_start..])
  }

  // Each part was offered, or else is as short as it's allowed to be.
  claim every at, part in result {
    part.size == 1
      or (at + 1 == result.size and part.size <= items.size - tail_start)
      or any start in 0..items.size {
        any offer in offers(start) {
          start < offer.end <= items.size and part == items[start..offer.end]
        }
      }
  }

  var ends = cheapest_ends(items.size, tail_start, offers)
  if limit is some(most) and count_parts(ends) > most {
    ends = limited_ends(items.size, tail_start, most, offers)
  }

  var parts = List<List<T>>(), start = 0
  while start < items.size {
    // The parts so far are just the items so far, and only the last can reach the tail.
    invariant 0 <= start <= items.size and parts.flat_map(part => part) == items[..start]
    invariant start <= tail_start
      or (parts.size > 0
        and start == items.size
        and parts[parts.size - 1].ends_with(items[tail_start..]))

    parts.push(items[start..ends[start]].list())
    start = ends[start]
  }

  parts
}

// For each item, where a part that begins there should end. It works back from the last item, so
// the cost of all that follows a part is already known.
fn cheapest_ends(count: Size, tail_start: Size, offers: fn(Int) -> List<Offer>) -> List<Int> {
  claim result.size == count
  claim every start, end in result { can_cut(start, end, count, tail_start) }
  claim every start, end in result {
    end == shortest_end(start, count, tail_start) or any offer in offers(start) { offer.end == end }
  }

  var ends = List.filled(count, count), costs = List.filled(count + 1, Cost {})
  for start in reverse 0..count {
    var best: Offer? = none
    for offer in offers(start) {
      if not can_cut(start, offer.end, count, tail_start) { continue }
      cost = offer.cost.plus(costs[offer.end])
      if best is none or (best is some(other) and cost <= other.cost) {
        best = Offer { end: offer.end, cost }
      }
    }

    shortest = shortest_end(start, count, tail_start)
    chosen = best else Offer { end: shortest, cost: costs[shortest] }
    (ends[start], costs[start]) = (chosen.end, chosen.cost)
  }

  ends
}

fn count_parts(ends: [Int]) -> Int {
  var parts = 0, start = 0
  while start < ends.size { (parts, start) = (parts + 1, ends[start]) }
  parts
}

// A way to cut all the items from some start on. Its first part stops just before `end`.
data Plan { parts: Int, cost: Cost, end: Int }

// As `cheapest_ends`, but it keeps a plan for each number of parts, since the cheapest way to
// finish may leave too few for the items before it.
fn limited_ends(
  count: Size,
  tail_start: Size,
  limit: Size,
  offers: fn(Int) -> List<Offer>,
) -> List<Int> {
  claim result.size == count
  claim every start, end in result { can_cut(start, end, count, tail_start) }
  claim every start, end in result {
    end == shortest_end(start, count, tail_start) or any offer in offers(start) { offer.end == end }
  }

  var plans = List.filled(count + 1, List<Plan>())
  plans[count] = [Plan { parts: 0, cost: Cost {}, end: count }]
  for start in reverse 0..count {
    invariant plans.size == count + 1 and every from in 0..count {
      every plan in plans[from] {
        can_cut(from, plan.end, count, tail_start)
          and (plan.end == shortest_end(from, count, tail_start)
            or any offer in offers(from) { offer.end == plan.end })
      }
    }

    var cuts = offers(start).filter(offer => can_cut(start, offer.end, count, tail_start))
    if cuts.is_empty() {
      cuts.push(Offer { end: shortest_end(start, count, tail_start), cost: Cost {} })
    }

    plans[start] = best_plans(cuts, plans, limit)
  }

  // Only the ends along the chosen plan are ever read.
  var ends = List.filled_by(count, start => shortest_end(start, count, tail_start))
  var start = 0, left = plans[0][plans[0].size - 1].parts
  while start < count {
    plan = plans[start].first_where(it => it.parts == left) else panic("a plan always goes on")
    ends[start] = plan.end
    (start, left) = (plan.end, left - 1)
  }

  ends
}

// Of the plans that begin with one of these cuts, the one with the fewest parts comes first. Each
// that follows has more parts, but costs less and is within the limit.
fn best_plans(cuts: [Offer], plans: [List<Plan>], limit: Size) -> List<Plan> {
  claim every plan in result { begins_with_one(plan, cuts) }

  // All the plans that are over the limit compete for the last place.
  var by_parts: List<Plan?> = List.filled(limit + 1, none)
  for cut in cuts {
    invariant every found in by_parts {
      if found is some(plan) { begins_with_one(plan, cuts) }
    }

    for rest in plans[cut.end] {
      plan = Plan { parts: rest.parts + 1, cost: cut.cost.plus(rest.cost), end: cut.end }
      place = min(rest.parts, limit)
      if by_parts[place] is some(other) and (other.parts, other.cost) < (plan.parts, plan.cost) {
        continue
      }

      by_parts[place] = plan
    }
  }

  var best = List<Plan>()
  for found in by_parts {
    plan = found else continue
    if best.last() is some(fewer) and (plan.parts > limit or fewer.cost <= plan.cost) { continue }
    best.push(plan)
  }

  best
}

spec fn begins_with_one(plan: Plan, cuts: [Offer]) -> Bool {
  any cut in cuts { cut.end == plan.end }
}

fn shortest_end(start: Int, count: Int, tail_start: Int) -> Int {
  if start < tail_start { start + 1 } else { count }
}

fn can_cut(start: Int, end: Int, count: Int, tail_start: Int) -> Bool {
  start < end <= count and (end <= tail_start or end == count)
}

fn Cost.plus(self, other: Cost) -> Cost {
  Cost { faults: @faults + other.faults, points: @points + other.points }
}
