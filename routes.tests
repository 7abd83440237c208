import random

fn exact(from: Version, to: Version) -> Conversion { Conversion { from, to, is_lossy: false } }
fn rough(from: Version, to: Version) -> Conversion { Conversion { from, to, is_lossy: true } }

test "a version that's already a goal needs no steps" {
  expect best_route([exact(1, 2)], 1, [2, 1])?.steps == []
}

test "a long lossless route beats a short lossy one, even to an older goal" {
  conversions = [rough(1, 9), exact(3, 4), exact(1, 2), exact(2, 3)]
  route = try best_route(conversions, 1, [4, 9])
  expect route.steps == [exact(1, 2), exact(2, 3), exact(3, 4)] and not route.is_lossy()
}

test "if something has to be lost, it's in as few steps as possible" {
  conversions = [rough(1, 2), rough(2, 5), exact(1, 3), rough(3, 4), exact(4, 5)]
  route = try best_route(conversions, 1, [5])
  expect route.steps == [exact(1, 3), rough(3, 4), exact(4, 5)] and route.is_lossy()
}

test "a tie goes to the highest goal, and then to the conversion that was declared first" {
  expect best_route([exact(1, 2), exact(1, 3)], 1, [2, 3])?.steps == [exact(1, 3)]
  conversions = [exact(2, 4), exact(1, 3), exact(1, 2), exact(3, 4)]
  expect best_route(conversions, 1, [4])?.steps == [exact(1, 3), exact(3, 4)]
}

test "conversions only run in their own direction, and cycles lead nowhere" {
  expect best_route([exact(2, 1)], 1, [2]) is none
  expect best_route([exact(1, 1), exact(1, 2), exact(2, 1)], 1, [3]) is none
  expect best_route([exact(1, 2)], 1, []) is none
}

test "a route may go down, and may pass the highest version there is" {
  conversions = [exact(7, 0xffff_ffff), exact(0xffff_ffff, 0)]
  expect best_route(conversions, 7, [0])?.steps == conversions
}

// The model lists every route that visits no version twice, and picks the best.
data Walk { end: Version, indexes: List<Int> = [] }

fn all_walks(conversions: [Conversion], walk: Walk, visited: [Version]) -> List<Walk> {
  var walks: List<Walk> = [walk]
  for index, step in conversions {
    if step.from == walk.end and not visited.has(step.to) {
      longer = Walk { end: step.to, indexes: walk.indexes + [index] }
      walks.append(all_walks(conversions, longer, visited + [step.to]))
    }
  }

  walks
}

fn model_route(conversions: [Conversion], start: Version, goals: [Version]) -> Route? {
  walks = all_walks(conversions, Walk { end: start }, [start]).filter(walk => goals.has(walk.end))
  best = try walks.min_by(walk => {
    losses = walk.indexes.count(index => conversions[index].is_lossy)
    (losses, walk.indexes.size, -Int(walk.end), copy walk.indexes)
  })

  Route { steps: best.indexes.map(index => conversions[index]) }
}

test "the search agrees with trying every route" (seed: u64) {
  var rng = random.new(seed)
  conversions = List.filled_by(rng.below(20), _ => {
    Conversion { from: u32(rng.below(8)), to: u32(rng.below(8)), is_lossy: rng.below(3) == 0 }
  })

  goals = List.filled_by(rng.below(4), _ => u32(rng.below(8)))
  for start in u32(0)..8 {
    expect best_route(conversions, start, goals) == model_route(conversions, start, goals)
  }
}
