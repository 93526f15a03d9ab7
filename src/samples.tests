// Topos for the tests of several modules.
import random { Rng }
import ./grid { Cell, Coordinate, cells_between }
import ./lengths { Distance, Meters }
import ./ropes { Gear }
import ./topo { Line, Topo }

pub fn at(column: Coordinate, row: Coordinate) -> Cell { Cell { column, row } }

pub fn ledge(from: Cell, to: Cell) -> Line { Line { rock: :ledge, from, to } }

// A route straight up column 10, with a stance and an anchor at each of these rows. A row is 2 m.
pub fn ladder(rows: [Coordinate]) -> Topo {
  var sketch = Topo.blank()
  for row in rows {
    sketch.extend_route(at(10, row))
    sketch.toggle_stance(at(10, row))
    sketch.toggle_anchor(at(10, row))
  }

  sketch
}

pub type Rise = Int where 1 <= it <= 20
pub type PitchLength = Distance where it <= 60
pub data Pitch { rise: Rise, meters: PitchLength }

// A straight line of measured pitches that starts a row above the ground. With a lean of 1 or 2,
// it goes a column sideways for each two rows, or for each row.
pub fn measured_line(pitches: [Pitch], lean: Int) -> Topo {
  var sketch = ladder([1]), top = at(10, 1)
  for pitch in pitches {
    top = top.moved(lean * pitch.rise, 2 * pitch.rise)
    sketch.extend_route(top)
    sketch.stances.add(top)
    sketch.anchors.add(top)
    sketch.measure_climb(top, pitch.meters)
  }

  sketch
}

// A route of some 80 m with a bit of everything, and an anchor off to its side.
pub fn buttress() -> Topo {
  var sketch = Topo { ..Topo.blank(), scale: 4 }
  sketch.lines = [
    Line { rock: :edge, from: at(2, 1), to: at(8, 20) },
    Line { rock: :crack, from: at(10, 1), to: at(10, 5) },
    Line { rock: :ledge, from: at(7, 6), to: at(15, 6) },
    Line { rock: :roof, from: at(7, 10), to: at(11, 10) },
    Line { rock: :crack, from: at(18, 14), to: at(15, 19) },
    Line { rock: :ledge, from: at(9, 19), to: at(22, 19) },
  ]
  for bend in [at(10, 6), at(16, 10), at(16, 12), at(12, 19)] { sketch.extend_route(bend) }
  for stance in [at(10, 6), at(16, 10), at(16, 12)] { sketch.toggle_stance(stance) }
  for anchor in [at(10, 6), at(16, 12), at(12, 19), at(9, 14), at(6, 11)] {
    sketch.toggle_anchor(anchor)
  }

  sketch.measure_climb(at(10, 6), 22.5)
  sketch.measure_rappel(at(12, 19), at(16, 12), 26)
  sketch
}

// A small face whose route bends, traverses and sometimes climbs down. It has marks on and off the
// route, and measurements that needn't agree with the sketch or with each other.
pub fn random_face(seed: Int) -> Topo {
  var rng = random.new(seed)
  var sketch = Topo {
    ..Topo.blank(),
    scale: random_meters(edit rng, 4),
    gear: random_gear(edit rng),
  }

  var top = at(40, 0)
  sketch.extend_route(top)
  for _ in 0..7 {
    rise = rng.choice([-3, 0, 0, 1, 1, 2, 3, 4, 6, 9]) else panic("there are rises")
    bend = top.moved(rng.below(11) - 5, rise)
    if bend.is_ground() { continue }
    sketch = sketch.changed((edit draft) => draft.extend_route(bend)) catch _ { continue }
    top = bend
  }

  if top.is_ground() { return sketch }
  if rng.below(10) > 0 { sketch.anchors.add(top) }
  add_marks(edit sketch, edit rng)
  add_measurements(edit sketch, edit rng)

  // One may be inside a measured climb, or leave a measured climb with an unmarked end.
  sketch.toggle_stance(random_cell(edit rng, sketch.path().filter(cell => not cell.is_ground())))
  sketch.check()
  sketch
}

// Such a face with ledges too. They're level, gentle or steep, and start at its top, at an anchor,
// or on or near another ledge. Some have anchors, and some reach the ground.
pub fn random_ledges(seed: Int) -> Topo {
  var sketch = random_face(seed), rng = random.new(~seed)
  top = sketch.top() else return sketch

  // With fewer anchors, more of the descents need a walk.
  sketch = sketch.changed((edit draft) => draft.anchors.retain(_ => rng.below(2) == 0))
  var starts = sketch.anchors.keys() + [top]
  if rng.below(2) == 0 and top.row > 2 {
    sketch.anchors.extend([top, top.moved(0, -2)])
    starts.push(top.moved(0, -2))
  }

  for _ in 0..=rng.below(12) {
    from = random_cell(edit rng, if rng.below(3) == 0 { starts } else { starts.last_items(1) })
    rise = rng.choice([-12, -5, -3, -2, -1, 0, 0, 0, 1, 2, 3]) else panic("there are rises")
    line = ledge(from, from.moved(rng.below(71) - 35, rise))
    sketch.lines.push(line)

    along = random_cell(edit rng, cells_between(line.from, line.to))
    starts += [along, line.to, line.to.moved(rng.below(5) - 2, rng.below(2))]
    anchor = random_cell(edit rng, [along, line.to])
    below = anchor.moved(rng.below(3) - 1, -2 - rng.below(4))
    for cell in [anchor, below] {
      if rng.below(4) == 0 or cell.is_ground() { break }
      sketch.anchors.add(cell)
      starts.push(cell)
    }
  }

  sketch.check()
  sketch
}

// A ladder that isn't drawn to scale, with true measurements: of some pitches, which may wander,
// and of rappels that each take in another wholly or not at all.
pub fn random_ladder(seed: Int) -> Topo {
  var rng = random.new(seed), rows: List<Coordinate> = [0], heights: List<Meters> = [0]
  for i in 0..2 + rng.below(5) {
    rows.push(rows[i] + 1 + rng.below(15))
    heights.push(heights[i] + random_meters(edit rng, 40))
  }

  var sketch = ladder(rows[1..]), rappelled = List<(Int, Int)>()
  for i in 1..rows.size {
    wandering = if rng.below(2) == 0 { Meters(0) } else { random_meters(edit rng, 20) }
    if rng.below(3) == 0 {
      sketch.measure_climb(at(10, rows[i]), heights[i] - heights[i - 1] + wandering)
    }
  }

  for _ in 0..5 {
    low = rng.below(rows.size - 1)
    high = low + 1 + rng.below(rows.size - 1 - low)
    if rappelled.any(((a, b)) => a < low < b < high or low < a < high < b) { continue }
    rappelled.push((low, high))
    sketch.measure_rappel(at(10, rows[high]), at(10, rows[low]), heights[high] - heights[low])
  }

  sketch
}

fn random_gear(edit rng: Rng) -> Gear {
  Gear {
    rope: 20 + random_meters(edit rng, 60),
    second_rope: if rng.below(2) == 0 { none } else { random_meters(edit rng, 80) },
    reserve: random_meters(edit rng, 3),
    cut: random_meters(edit rng, 20),
  }
}

fn add_marks(edit sketch: Topo, edit rng: Rng) {
  for cell in sketch.path().filter(other => not other.is_ground()) {
    odds = if sketch.route.has(cell) { 2 } else { 15 }
    if rng.below(odds) == 0 { sketch.stances.add(cell) }
    if rng.below(odds) == 0 { sketch.anchors.add(cell) }
  }

  for _ in 0..4 {
    beside = random_cell(edit rng, sketch.path()).moved(rng.below(9) - 4, 1)
    if rng.below(4) == 0 { sketch.stances.add(beside) } else { sketch.anchors.add(beside) }
  }
}

fn add_measurements(edit sketch: Topo, edit rng: Rng) {
  for _ in 0..rng.below(6) {
    sketch.measure_climb(random_cell(edit rng, sketch.path()), random_meters(edit rng, 40))
  }

  spots = sketch.anchors.keys() + [at(0, 0)]
  for _ in 0..rng.below(8) {
    (from, aim) = (random_cell(edit rng, spots), random_cell(edit rng, spots))
    sketch.measure_rappel(from, aim, random_meters(edit rng, 40)) catch _ { continue }
  }
}

fn random_cell(edit rng: Rng, cells: [Cell]) -> Cell {
  rng.choice(cells) else panic("there's a cell to choose")
}

fn random_meters(edit rng: Rng, most: Int) -> Distance { Meters.units(1 + rng.below(most * 10)) }
