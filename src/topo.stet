// What the user has drawn and entered, and the ways to change it.
import json { Json }
import ./grid { Cell, cells_between, rows_between }
import ./lengths { Distance }
import ./ropes { Gear }

pub type Rock = crack | ledge | roof | edge

pub data Line { rock: Rock, from: Cell, to: Cell }

pub data Measurement { from: Cell, to: Cell, meters: Distance }

pub data Topo {
  // How tall a row is, where nothing has been measured.
  scale: Distance,
  gear: Gear,
  // Later lines are drawn over earlier ones.
  lines: List<Line>,
  stances: Set<Cell>,
  anchors: Set<Cell>,
  // The route's start, each of its bends and its top. It runs straight from one to the next.
  route: List<Cell>,
  // Lengths along the route. They don't overlap, so they can't contradict each other.
  climbs: List<Measurement>,
  // Lengths from an anchor to a lower one, or to the ground below it.
  rappels: List<Measurement>,
}

pub Topo is Json { is_saved = true }

// Why a change or a file is refused.
pub table Problem      | message: LogLine {
  mark_on_ground       | "Stances and anchors go above the ground."
  start_above_ground   | "The route has to start on the ground."
  bend_on_ground       | "Only the route's start can be on the ground."
  route_crosses_itself | "The route can't run over itself."
  no_route             | "There's no route yet."
  nothing_to_erase     | "There's nothing here to erase."
  not_on_route         | "Put the cursor on the route to measure a climb."
  not_an_anchor        | "A rappel starts at an anchor."
  not_a_landing        | "A rappel ends at a lower anchor, or on the ground."
  stray_measurement    | "A measurement doesn't fit the route or the anchors, or overlaps another."
}

pub fn Topo.blank() -> Topo {
  Topo {
    scale: 2,
    gear: ropes.usual_gear,
    lines: [],
    stances: Set(),
    anchors: Set(),
    route: [],
    climbs: [],
    rappels: [],
  }
}

// The one way that the editor changes a topo. The change is made to a copy, which is then checked.
// A climb is dropped if the change takes the route off one of its ends, and a rappel if it takes
// away one of its anchors.
pub fn Topo.changed(self, change: fn(edit Topo) fails Problem) -> Topo {
  claim if succeeds {
    result.is_one_line() and are_apart(result.climbs, result.positions())
  }

  var draft = copy self
  change(edit draft)
  draft.check_drawing()
  draft.climbs = draft.fitting_climbs()
  draft.rappels = draft.fitting_rappels()
  draft
}

pub fn Topo.check(self) {
  claim if succeeds { @is_one_line() and are_apart(@climbs, @positions()) }

  @check_drawing()
  if @fitting_climbs().size < @climbs.size or @fitting_rappels().size < @rappels.size {
    fail Problem.stray_measurement
  }
}

// This comes first, since a measurement has no one place on a route that runs over itself.
fn Topo.check_drawing(self) {
  claim if succeeds { @is_one_line() }

  if @marks().any(cell => cell.is_ground()) { fail Problem.mark_on_ground }
  for i, bend in @route {
    if i == 0 and not bend.is_ground() { fail Problem.start_above_ground }
    if i > 0 and bend.is_ground() { fail Problem.bend_on_ground }
    if i > 0 and bend == @route[i - 1] { fail Problem.route_crosses_itself }
  }

  path = @path()
  if Set.of(path).size < path.size { fail Problem.route_crosses_itself }
}

// Every cell that the route passes through, from the ground up.
pub fn Topo.path(self) -> List<Cell> {
  claim result.first() == @route.first() and result.last() == @route.last()

  var cells = copy @route.first_items(1)
  for i in 1..@route.size { cells.extend(cells_between(@route[i - 1], @route[i])[1..]) }

  cells
}

// Whether the route starts on the ground, has no stance or other bend there, and passes through no
// cell twice.
pub spec fn Topo.is_one_line(self) -> Bool {
  (every i, bend in @route { (bend.row == 0) == (i == 0) })
    and (every stance in @stances { stance.row > 0 })
    and has_no_repeats(@path())
}

// Whether each of these climbs runs up the route, and no two share any of it.
pub spec fn are_apart(climbs: [Measurement], positions: Map<Cell, Size>) -> Bool {
  (every climb in climbs {
    positions.has(climb.from)
      and positions.has(climb.to)
      and position_of(climb.from, positions) < position_of(climb.to, positions)
  })
    and every j in 0..climbs.size {
      every i in 0..j {
        position_of(climbs[i].to, positions) <= position_of(climbs[j].from, positions)
          or position_of(climbs[j].to, positions) <= position_of(climbs[i].from, positions)
      }
    }
}

// Where a cell of the route is in its path.
pub spec fn position_of(cell: Cell, positions: Map<Cell, Size>) -> Int {
  positions.get(cell) else 0
}

pub spec fn has_no_repeats(cells: [Cell]) -> Bool {
  every j in 0..cells.size {
    every i in 0..j { cells[i] != cells[j] }
  }
}

// Where each of the route's cells is in its path.
pub fn Topo.positions(self) -> Map<Cell, Size> {
  claim every cell, position in result { @path().get(position) == cell }
  claim every cell in @path() { result.has(cell) }

  var found = Map<Cell, Size>()
  for position, cell in @path() { found[cell] = position }
  found
}

pub fn Topo.top(self) -> Cell? {
  if @route.size < 2 { none } else { @route[@route.size - 1] }
}

// The stances and the anchors, from the lowest to the highest.
pub fn Topo.marks(self) -> List<Cell> {
  @stances.union(@anchors).keys().sorted_by(cell => (cell.row, cell.column))
}

// A team can stop at the route's two ends, whether or not they're marked.
pub fn Topo.is_stop(self, cell: Cell) -> Bool {
  @stances.has(cell) or @route.first() == cell or @route.last() == cell
}

pub fn Topo.toggle_stance(edit self, cell: Cell) {
  if @stances.has(cell) { @stances.retain(other => other != cell) } else { @stances.add(cell) }
}

pub fn Topo.toggle_anchor(edit self, cell: Cell) {
  if @anchors.has(cell) { @anchors.retain(other => other != cell) } else { @anchors.add(cell) }
}

// A cell on the ground becomes the route's start, and any other becomes its top.
pub fn Topo.extend_route(edit self, cell: Cell) {
  if @route.is_empty() { @route.push(cell.ground_below()) }
  if cell.is_ground() { @route[0] = cell } else { @route.push(cell) }
}

// Adds a bend at this cell, to the leg that it makes the smallest detour from.
pub fn Topo.bend_route(edit self, cell: Cell) {
  var detours = List<F64>()
  for i in 1..@route.size { detours.push(detour(@route[i - 1], cell, @route[i])) }

  leg = detours.find_min_by(extra => extra) else fail Problem.no_route
  @route.insert(leg + 1, cell)
}

// How much longer a leg is drawn if it passes through this bend, in thousandths of a row.
fn detour(from: Cell, bend: Cell, to: Cell) -> F64 {
  thousandths(rows_between(from, bend))
    + thousandths(rows_between(bend, to))
    - thousandths(rows_between(from, to))
}

// They're whole, so that a float's last digit doesn't settle a tie.
fn thousandths(rows: F64) -> F64 { (1000 * rows).ceil() }

// Removes the uppermost thing at this cell: its marks, a bend, or a line of rock.
pub fn Topo.erase(edit self, cell: Cell) {
  if @stances.has(cell) or @anchors.has(cell) {
    @stances.retain(other => other != cell)
    @anchors.retain(other => other != cell)
  } else if @route.find(cell) is some(bend) {
    _ = @route.remove(bend)
  } else {
    index = @lines.find_last_where(line => cells_between(line.from, line.to).has(cell))
      else fail Problem.nothing_to_erase
    _ = @lines.remove(index)
  }
}

pub fn Topo.measurement_count(self) -> Int { @climbs.size + @rappels.size }

// The measured climbs, but for those with a measured rappel between the same ends. That says more
// about the way down.
pub fn Topo.unrappelled_climbs(self) -> List<Measurement> {
  rappelled = Set.of(@rappels.map(rappel => (rappel.from, rappel.to)))
  @climbs.filter(climb => {
    foot = if climb.from.is_ground() { climb.to.ground_below() } else { climb.from }
    not (rappelled.has((climb.to, foot)) or rappelled.has((climb.from, climb.to)))
  })
}

// Returns the stops on each side of this cell of the route. For a stop, that's the stretch that
// leads to it.
pub fn Topo.section_at(self, cell: Cell) -> (Cell, Cell) {
  if @top() is none { fail Problem.no_route }
  path = @path()
  position = max(path.find(cell) else fail Problem.not_on_route, 1)
  (
    path[..position].last_where(other => @is_stop(other)) else panic("the start is a stop"),
    path[position..].first_where(other => @is_stop(other)) else panic("the top is a stop"),
  )
}

// The measurements that share some of the route between these two of its cells.
pub fn Topo.climbs_overlapping(self, from: Cell, to: Cell) -> List<Measurement> {
  positions = @positions()
  @climbs.filter(
    climb => positions[climb.from] < positions[to] and positions[from] < positions[climb.to]
  )
}

// Replaces whatever was measured in the section at this cell.
pub fn Topo.measure_climb(edit self, cell: Cell, meters: Distance?) {
  (from, to) = @section_at(cell)
  replaced = @climbs_overlapping(from, to)
  @climbs.retain(climb => not replaced.has(climb))
  if meters is some(length) { @climbs.push(Measurement { from, to, meters: length }) }
}

// Returns where a rappel that's aimed at this cell lands. One to the ground lands below its anchor.
pub fn Topo.landing(self, from: Cell, aim: Cell) -> Cell {
  if not @anchors.has(from) { fail Problem.not_an_anchor }
  if aim.is_ground() { return from.ground_below() }
  if not @anchors.has(aim) or aim.row >= from.row { fail Problem.not_a_landing }
  aim
}

pub fn Topo.measure_rappel(edit self, from: Cell, aim: Cell, meters: Distance?) {
  to = @landing(from, aim)
  @rappels.retain(rappel => (rappel.from, rappel.to) != (from, to))
  if meters is some(length) { @rappels.push(Measurement { from, to, meters: length }) }
}

// The climbs that run up the route, and don't overlap an earlier one.
fn Topo.fitting_climbs(self) -> List<Measurement> {
  claim are_apart(result, @positions())
  claim if result.size >= @climbs.size { result == @climbs }

  positions = @positions()
  var fitting = List<Measurement>(), is_covered = List.filled(positions.size, false)
  for done, climb in @climbs {
    // A climb is kept only if its steps are free, and it then covers them.
    invariant are_apart(fitting, positions)
    invariant fitting.size < done or fitting == @climbs[..done]
    invariant every kept in fitting {
      every step in position_of(kept.from, positions)..position_of(kept.to, positions) {
        is_covered.get(step) == true
      }
    }

    (some(from), some(to)) = (positions.get(climb.from), positions.get(climb.to)) else continue
    if from >= to or is_covered[from..to].has(true) { continue }
    for position in from..to { is_covered[position] = true }
    fitting.push(climb)
  }

  fitting
}

// The rappels that run from an anchor to a landing, and don't repeat an earlier one.
fn Topo.fitting_rappels(self) -> List<Measurement> {
  var fitting = List<Measurement>(), seen = Set<(Cell, Cell)>()
  for rappel in @rappels {
    to = @landing(rappel.from, rappel.to) catch _ { continue }
    if to != rappel.to or seen.has((rappel.from, to)) { continue }
    seen.add((rappel.from, to))
    fitting.push(rappel)
  }

  fitting
}
