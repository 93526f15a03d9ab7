import ./samples { at }

test "with nothing measured, it's the distance that's drawn" {
  expect Extent(2000, []).between(at(0, 0), at(6, 4)) == 10_000
}

type Millimeters = Int where 100 <= it <= 10_000_000

test "a straight measurement is kept exactly, anywhere on the grid" (
  from: Cell,
  to: Cell,
  millimeters: Millimeters,
) {
  if from == to { return }
  expect Extent(0, [Trace { corners: [from, to], millimeters }]).between(from, to) == millimeters
}

test "a bent measurement is shared between height and width" {
  // It's drawn as 8 m up and 6 m across, and is five times that.
  extent = Extent(2000, [Trace { corners: [at(0, 0), at(0, 4), at(6, 4)], millimeters: 70_000 }])
  expect extent.between(at(6, 4), at(0, 0)) == 50_000
}

test "two traverses add up if one carries on from the other, and not if it comes back" {
  there = Trace { corners: [at(0, 1), at(2, 1)], millimeters: 30_000 }
  onward = Trace { corners: [at(2, 2), at(4, 2)], millimeters: 10_000 }
  back = Trace { corners: [at(2, 2), at(0, 2)], millimeters: 10_000 }
  expect Extent(0, [there, onward]).between(at(0, 1), at(4, 2)) == 40_000
  expect Extent(0, [there, back]).between(at(0, 1), at(4, 2)) == 30_000
}
