// Finds the best way from one version to another through a reader's conversions.

import ./format { Version }

// A step from one version to another, which may be an older one.
pub data Conversion { from: Version, to: Version, is_lossy: Bool }

// Conversions to run in order.
pub data Route { steps: List<Conversion> }

pub fn Route.is_lossy(self) -> Bool { @steps.any(step => step.is_lossy) }

// A way to get from the version `start` to the version `goal`. `first` is the position of its first
// conversion, or none if it's already there.
data Way { start: Version, goal: Version, losses: Int = 0, length: Int = 0, first: Size? = none }

// Returns the best route from `start` to one of `goals`, or none if there's no route. The best has
// the fewest lossy steps, then the fewest steps, and then the highest goal. If there's still a tie,
// the conversion that's earlier in `conversions` wins.
pub fn best_route(conversions: [Conversion], start: Version, goals: [Version]) -> Route? {
  ways = best_ways(conversions, goals)
  var way = try ways.get(start), steps = List<Conversion>()
  while way.first is some(index) {
    step = conversions[index]
    steps.push(step)
    way = ways[step.to]
  }

  Route { steps }
}

// Returns the best way from each version that has one. This is Dijkstra's algorithm, run backward
// from all the goals at once.
fn best_ways(conversions: [Conversion], goals: [Version]) -> Map<Version, Way> {
  arrivals = arrivals_by_version(conversions)
  var settled = Map<Version, Way>(), frontier = Heap<Way>()
  for goal in goals { frontier.push(Way { start: goal, goal }, is_better) }
  while frontier.pop(is_better) is some(way) {
    if settled.has(way.start) { continue }
    settled[way.start] = way
    indexes = arrivals.get(way.start) else continue
    for index in indexes {
      frontier.push(way.after(conversions[index], index), is_better)
    }
  }

  settled
}

// Returns the positions of the conversions that lead to each version.
fn arrivals_by_version(conversions: [Conversion]) -> Map<Version, List<Size>> {
  var arrivals = Map<Version, List<Size>>()
  for index, conversion in conversions { arrivals.get_or_insert(conversion.to, []).push(index) }
  arrivals
}

// Returns the way that takes `step` first, and then goes on as this one does.
fn Way.after(self, step: Conversion, index: Size) -> Way {
  losses = @losses + if step.is_lossy { 1 } else { 0 }
  Way { start: step.from, goal: @goal, losses, length: @length + 1, first: index }
}

fn is_better(a: Way, b: Way) -> Bool {
  if a.losses != b.losses { return a.losses < b.losses }
  if a.length != b.length { return a.length < b.length }
  if a.goal != b.goal { return a.goal > b.goal }
  a.first is some(i) and b.first is some(j) and i < j
}
