// Finds the best way from one version to another through a reader's conversions.

part proofs/routes

import ./format { Version }

// A step from one version to another, which may be an older one.
pub data Conversion { from: Version, to: Version, is_lossy: Bool }

// Conversions to run in order.
pub data Route { steps: List<Conversion> }

pub fn Route.is_lossy(self) -> Bool {
  claim result == (loss_count(@steps) > 0)

  @steps.any(step => step.is_lossy)
}

// Returns the version that this route leads to from `start`.
internal fn Route.end(self, start: Version) -> Version { @steps.last()?.to else start }

// Whether these steps are all among `conversions`, and join up to lead from `start` to a goal.
pub spec fn is_route(
  steps: [Conversion],
  conversions: [Conversion],
  start: Version,
  goals: [Version],
) -> Bool {
  goals.has(end_of(steps, start)) and every i, step in steps {
    conversions.has(step) and step.from == end_of(steps[..i], start)
  }
}

pub spec fn end_of(steps: [Conversion], start: Version) -> Version {
  if steps.size == 0 { start } else { steps[steps.size - 1].to }
}

pub spec fn loss_count(steps: [Conversion]) -> Int { steps.count(step => step.is_lossy) }

// Whether `steps` has fewer lossy steps than `other`, or as many and no more steps in all.
pub spec fn is_as_good(steps: [Conversion], other: [Conversion]) -> Bool {
  loss_count(steps) < loss_count(other)
    or (loss_count(steps) == loss_count(other) and steps.size <= other.size)
}

// Whether any route leads from `start` to `end`, with or without loss.
pub spec fn leads_to(conversions: [Conversion], start: Version, end: Version) -> Bool {
  any steps: List<Conversion> { is_route(steps, conversions, start, [end]) }
}

// Whether any route with no lossy step leads from `start` to a goal.
pub spec fn leads_without_loss(
  conversions: [Conversion],
  start: Version,
  goals: [Version],
) -> Bool {
  any steps: List<Conversion> {
    is_route(steps, conversions, start, goals) and loss_count(steps) == 0
  }
}

// A way to get from the version `start` to the version `goal`. `first` is the position of its first
// conversion, or none if it's already there.
data Way { start: Version, goal: Version, losses: Size = 0, length: Size = 0, first: Size? = none }

// Returns the best route from `start` to one of `goals`, or none if there's no route. The best has
// the fewest lossy steps, then the fewest steps, and then the highest goal. If there's still a tie,
// the conversion that's earlier in `conversions` wins.
pub fn best_route(conversions: [Conversion], start: Version, goals: [Version]) -> Route? {
  claim terminates
  claim if result is some(route) { is_route(route.steps, conversions, start, goals) }
  claim every other: List<Conversion> {
    if is_route(other, conversions, start, goals) {
      result is some(route) and is_as_good(route.steps, other)
    }
  }

  ways = best_ways(conversions, goals)
  prove every other: List<Conversion> {
    if is_route(other, conversions, start, goals) {
      ways.get(start) is some(best) and costs_at_most(best, loss_count(other), other.size)
    }
  } by {
    no_route_is_better(ways, conversions, goals, other, start)
  }

  var way = try ways.get(start), steps = List<Conversion>()
  while way.first is some(index) {
    invariant ways.get(way.start) == way and way.start == end_of(steps, start)
    invariant every i, step in steps {
      conversions.has(step) and step.from == end_of(steps[..i], start)
    }

    invariant loss_count(steps) + way.losses == ways[start].losses
    invariant steps.size + way.length == ways[start].length
    decreases way.length

    step = conversions[index]
    steps.push(step)
    way = ways[step.to]
  }

  Route { steps }
}

// Returns the versions that some route leads to from `start`, which is one of them.
pub fn reachable_from(conversions: [Conversion], start: Version) -> List<Version> {
  claim terminates
  claim every version: Version { result.has(version) == leads_to(conversions, start, version) }

  // The search runs backward, so it's given each conversion the other way round.
  backward = conversions.map(turned)
  ways = best_ways(backward, [start])
  prove every version: Version { ways.has(version) == leads_to(conversions, start, version) } by {
    ways_are_routes(ways, backward, [start], version)
    routes_can_be_turned(conversions, backward, start, version)
    routes_can_be_turned(backward, conversions, version, start)
  }

  ways.keys()
}

fn turned(step: Conversion) -> Conversion { Conversion { ..step, from: step.to, to: step.from } }

// Returns the versions from which a lossless route leads to one of `goals`, which are among them.
pub fn lossless_starts(conversions: [Conversion], goals: [Version]) -> Set<Version> {
  claim terminates
  claim every version: Version {
    result.has(version) == leads_without_loss(conversions, version, goals)
  }

  ways = best_ways(conversions, goals)
  var starts = Set<Version>()
  for version, way in ways {
    invariant every other: Version {
      starts.has(other)
        == (not _rest.has(other) and ways.get(other) is some(best) and best.losses == 0)
    }

    if way.losses == 0 { starts.add(version) }
  }

  prove every version: Version {
    (ways.get(version) is some(way) and way.losses == 0)
      == leads_without_loss(conversions, version, goals)
  } by {
    ways_are_routes(ways, conversions, goals, version)
  }

  starts
}

// Returns the best way from each version that has one. This is Dijkstra's algorithm, run backward
// from all the goals at once.
fn best_ways(conversions: [Conversion], goals: [Version]) -> Map<Version, Way> {
  claim terminates
  claim are_real(result, conversions, goals) and are_best(result, conversions, goals)

  arrivals = arrivals_by_version(conversions)
  var settled = Map<Version, Way>(), frontier = Heap<Way>()
  for at, goal in goals {
    invariant is_heap(frontier.items(), is_better)
    invariant every waiting in frontier.items() { is_real(waiting, settled, conversions, goals) }
    invariant every i in 0..at { is_covered(goals[i], 0, 0, settled, frontier.items()) }

    frontier.push(Way { start: goal, goal }, is_better)
  }

  while frontier.pop(is_better) is some(way) {
    invariant is_heap(frontier.items(), is_better)
    invariant are_real(settled, conversions, goals)
    invariant every waiting in frontier.items() { is_real(waiting, settled, conversions, goals) }
    invariant are_ahead(settled, frontier.items())
    invariant every goal in goals { is_covered(goal, 0, 0, settled, frontier.items()) }
    invariant every step in conversions { is_tried(step, settled, frontier.items()) }
    decreases ((1 << 32) - settled.size, frontier.size)

    if settled.has(way.start) { continue }
    settled[way.start] = way
    prove every step in conversions {
      step.to == way.start or is_tried(step, settled, frontier.items())
    }

    prove every i, step in conversions {
      step.to != way.start or (arrivals.get(way.start) is some(found) and found.has(i))
    }

    indexes = arrivals.get(way.start) else continue
    for at, index in indexes {
      invariant is_heap(frontier.items(), is_better)
      invariant every waiting in frontier.items() { is_real(waiting, settled, conversions, goals) }
      invariant are_ahead(settled, frontier.items())
      invariant every goal in goals { is_covered(goal, 0, 0, settled, frontier.items()) }
      invariant every step in conversions {
        step.to == way.start or is_tried(step, settled, frontier.items())
      }

      invariant every i in 0..at { is_tried(conversions[indexes[i]], settled, frontier.items()) }

      frontier.push(way.after(conversions[index], index), is_better)
    }
  }

  settled
}

// Returns the positions of the conversions that lead to each version.
fn arrivals_by_version(conversions: [Conversion]) -> Map<Version, List<Size>> {
  claim every version, indexes in result {
    every index in indexes {
      index < conversions.size and conversions[index].to == version
    }
  }

  claim every index, step in conversions {
    result.get(step.to) is some(indexes) and indexes.has(index)
  }

  var arrivals = Map<Version, List<Size>>()
  for index, conversion in conversions { arrivals.get_or_insert(conversion.to, []).push(index) }
  arrivals
}

// Returns the way that takes `step` first, and then goes on as this one does.
fn Way.after(self, step: Conversion, index: Size) -> Way {
  proved require @losses <= @length < 1 << 32

  losses = @losses + if step.is_lossy { 1 } else { 0 }
  Way { start: step.from, goal: @goal, losses, length: @length + 1, first: index }
}

fn is_better(a: Way, b: Way) -> Bool {
  if a.losses != b.losses { return a.losses < b.losses }
  if a.length != b.length { return a.length < b.length }
  if a.goal != b.goal { return a.goal > b.goal }
  (a.first else 0) < (b.first else 0)
}
