// What the search for routes keeps true, and why that makes its answer the best.

part of routes

spec fn costs_at_most(way: Way, losses: Int, length: Int) -> Bool {
  way.losses < losses or (way.losses == losses and way.length <= length)
}

spec fn loss_of(step: Conversion) -> Int {
  if step.is_lossy { 1 } else { 0 }
}

// A way is either at a goal already, or one conversion before a settled way.
spec fn is_real(
  way: Way,
  settled: Map<Version, Way>,
  conversions: [Conversion],
  goals: [Version],
) -> Bool {
  if not (way.losses <= way.length <= settled.size) { return false }
  index = way.first else return goals.has(way.start) and way.losses == 0 and way.length == 0
  step = conversions.get(index) else return false
  rest = settled.get(step.to) else return false
  step.from == way.start
    and way.losses == rest.losses + loss_of(step)
    and way.length == rest.length + 1
}

spec fn are_real(settled: Map<Version, Way>, conversions: [Conversion], goals: [Version]) -> Bool {
  every version, way in settled {
    way.start == version and is_real(way, settled, conversions, goals)
  }
}

// No way that's waiting costs less than one that's settled.
spec fn are_ahead(settled: Map<Version, Way>, frontier: [Way]) -> Bool {
  every _, way in settled {
    every waiting in frontier { costs_at_most(way, waiting.losses, waiting.length) }
  }
}

// Some way from `start` that costs at most this much is settled or waiting.
spec fn is_covered(
  start: Version,
  losses: Int,
  length: Int,
  settled: Map<Version, Way>,
  frontier: [Way],
) -> Bool {
  (settled.get(start) is some(way) and costs_at_most(way, losses, length))
    or any waiting in frontier {
      waiting.start == start and costs_at_most(waiting, losses, length)
    }
}

// If this conversion leads to a settled version, the way through it has been considered.
spec fn is_tried(step: Conversion, settled: Map<Version, Way>, frontier: [Way]) -> Bool {
  rest = settled.get(step.to) else return true
  is_covered(step.from, rest.losses + loss_of(step), rest.length + 1, settled, frontier)
}

// Each goal costs nothing, and no conversion improves on a settled way.
spec fn are_best(settled: Map<Version, Way>, conversions: [Conversion], goals: [Version]) -> Bool {
  (every goal in goals { is_covered(goal, 0, 0, settled, []) })
    and every step in conversions { is_tried(step, settled, []) }
}

proof fn no_route_is_better(
  ways: Map<Version, Way>,
  conversions: [Conversion],
  goals: [Version],
  steps: [Conversion],
  start: Version,
) {
  require are_best(ways, conversions, goals) and is_route(steps, conversions, start, goals)
  decreases steps.size

  claim ways.get(start) is some(best) and costs_at_most(best, loss_count(steps), steps.size)

  if steps.size > 0 {
    no_route_is_better(ways, conversions, goals, steps[1..], steps[0].to)
  }
}

// The route that a settled way stands for, which has `length` steps.
spec fn steps_from(
  ways: Map<Version, Way>,
  conversions: [Conversion],
  start: Version,
  length: Int,
) -> [Conversion] {
  if length <= 0 { return [] }
  way = ways.get(start) else return []
  index = way.first else return []
  step = conversions.get(index) else return []
  [step] + steps_from(ways, conversions, step.to, length - 1)
}

proof fn a_way_is_a_route(
  ways: Map<Version, Way>,
  conversions: [Conversion],
  goals: [Version],
  start: Version,
) {
  require are_real(ways, conversions, goals) and ways.has(start)
  decreases ways[start].length

  spec steps = steps_from(ways, conversions, start, ways[start].length)

  claim is_route(steps, conversions, start, goals)
  claim steps.size == ways[start].length and loss_count(steps) == ways[start].losses

  if ways[start].first is some(index) {
    a_way_is_a_route(ways, conversions, goals, conversions[index].to)
  }
}

// A version has a way just if it has a route, and a lossless way just if it has a lossless route.
proof fn ways_are_routes(
  ways: Map<Version, Way>,
  conversions: [Conversion],
  goals: [Version],
  start: Version,
) {
  require are_real(ways, conversions, goals) and are_best(ways, conversions, goals)

  claim ways.has(start)
    == any steps: List<Conversion> { is_route(steps, conversions, start, goals) }
  claim (ways.get(start) is some(way) and way.losses == 0)
    == leads_without_loss(conversions, start, goals)

  if ways.has(start) { a_way_is_a_route(ways, conversions, goals, start) }
  prove every steps: List<Conversion> {
    if is_route(steps, conversions, start, goals) {
      ways.get(start) is some(best) and costs_at_most(best, loss_count(steps), steps.size)
    }
  } by {
    no_route_is_better(ways, conversions, goals, steps, start)
  }
}

proof fn routes_can_be_turned(
  conversions: [Conversion],
  backward: [Conversion],
  start: Version,
  end: Version,
) {
  require every step in conversions { backward.has(turned(step)) }

  claim if leads_to(conversions, start, end) { leads_to(backward, end, start) }

  prove every steps: List<Conversion> {
    if is_route(steps, conversions, start, [end]) { leads_to(backward, end, start) }
  } by {
    prove is_route(steps.reversed().map(turned), backward, end, [start])
  }
}
