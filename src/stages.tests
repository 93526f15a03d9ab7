fn whole(meters: Int) -> Meters { Meters.units(meters * 10) }

// The stops of the best way, where they lie along a line at these distances.
fn stops_along(distances: [Int], reach: Meters) -> List<Size>? {
  way = try find(
    distances.size - 1,
    reach,
    (from, to) => Length.measured(whole(distances[to] - distances[from])),
  )
  way.map(stage => stage.to)
}

test "it takes the fewest stages, and evens them out" {
  expect stops_along([0, 10, 30, 50, 60], 50) == [2, 4]
  expect stops_along([0, 10, 30, 50, 60], 60) == [4]
}

test "a stage may be just as long as the reach" {
  expect stops_along([0, 28], 28) == [1]
  expect stops_along([0, 28], 27.9) is none
}

// There are two ways of two stages: by stop 1, which is partly measured, or by stop 2.
fn middle_stop(measured: Meters, rest: Int) -> Size? {
  way = try find(3, 58, (from, to) => match (from, to) {
    (0, 1) => Length.measured(measured)
    (1, 3) => Length.estimated(rest * 1000)
    (0, 2) | (2, 3) => Length.estimated(40_000)
    else => none
  })

  way[0].to
}

test "a measured stage is preferred, but not if it leaves an estimate with no rope to spare" {
  expect middle_stop(35, 45) == 1
  expect middle_stop(22, 58) == 2
}

type Short = Int where 1 <= it <= 9
type Goal = Size where 1 <= it <= 5
type Link = missing | measured(Short) | estimated(Short)

fn link_length(links: [Link], from: Size, to: Size) -> Length? {
  if from < to { links[to * (to - 1) / 2 + from].length() } else { none }
}

fn Link.length(self) -> Length? {
  match self {
    :missing => none
    :measured(meters) => Length.measured(whole(meters))
    :estimated(meters) => Length.estimated(meters * 1000)
  }
}

// Every way from a stop to the goal, whatever the rope.
fn all_ways(links: [Link], from: Size, goal: Size) -> List<List<Stage>> {
  if from == goal { return [[]] }
  var ways = List<List<Stage>>()
  for to in from + 1..=goal {
    length = link_length(links, from, to) else continue
    for rest in all_ways(links, to, goal) { ways.push([Stage { from, to, length }] + rest) }
  }

  ways
}

fn rank(way: [Stage]) -> (Int, Int) {
  estimates = way.filter(stage => stage.length.is_estimate)
  (way.size, (estimates + way).sum(stage => stage.length.meters.units.pow(2)))
}

fn longest_stage(way: [Stage]) -> Meters {
  way.map(stage => stage.length.meters).max() else panic("a way has a stage")
}

test "it agrees with trying every way" (links: [Link; 15], goal: Goal, reach: Short) {
  ways = all_ways(links, 0, goal)
  fitting = ways.filter(way => longest_stage(way) <= whole(reach))
  found = find(goal, whole(reach), (from, to) => link_length(links, from, to))
  expect found.map(way => rank(way)) == fitting.map(way => rank(way)).min()
  if found is some(way) { expect fitting.has(way) }

  hardest = crux(goal, (from, to) => link_length(links, from, to))
  expect hardest?.length.meters == ways.map(way => longest_stage(way)).min()
  if hardest is some(stage) { expect ways.any(way => way.has(stage)) }
}

// Whether any stages this long or less lead from stop 0 to stop 5, in any order.
fn is_enough(links: [Link], reach: Meters) -> Bool {
  var reached = Set.of([0])
  for _ in 0..5 {
    for i, link in links {
      if reached.has(i / 6) and link.length() is some(length) and length.meters <= reach {
        reached.add(i % 6)
      }
    }
  }

  reached.has(5)
}

test "the crux is the least rope that will do, where stages may lead back" (links: [Link; 30]) {
  hardest = crux(5, (from, to) => links[6 * from + to].length())
  expect hardest?.length.meters
    == List.filled_by(10, meters => whole(meters)).first_where(reach => is_enough(links, reach))
}

test "the crux may be on a way that goes back more than once" {
  hardest = crux(4, (from, to) => match (from, to) {
    (0, 3) | (2, 1) | (1, 4) => Length.measured(5)
    (3, 2) => Length.measured(7)
    (0, 1) | (0, 2) | (0, 4) => Length.measured(9)
    else => none
  })

  expect hardest == Stage { from: 3, to: 2, length: Length.measured(7) }
}
