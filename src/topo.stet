// What the user has drawn and entered, and the ways to change it.
import ./grid { Cell, cells_between, span }
import ./lengths { Distance }
import ./ropes { Gear }

pub type Rock = crack | ledge | roof | edge

pub data Line { rock: Rock, from: Cell, to: Cell }

pub data Topo {
  // How tall a row is, where nothing has been measured.
  scale: Distance,
  gear: Gear,
  // Later lines are drawn over earlier ones.
  lines: List<Line>,
  stances: Set<Cell>,
  anchors: Set<Cell>,
  // The route's start, each of its bends and its top. It runs straight from one to the next.
  route: List<Cell>,
}

// Why a change is refused.
pub table Problem      | message: Str {
  mark_on_ground       | "Stances and anchors go above the ground."
  start_above_ground   | "The route has to start on the ground."
  bend_on_ground       | "Only the route's start can be on the ground."
  route_crosses_itself | "The route can't run over itself."
  no_route             | "There's no route yet."
  nothing_to_erase     | "There's nothing here to erase."
}

pub fn Topo.blank() -> Topo {
  Topo { scale: 2, gear: ropes.usual_gear, lines: [], stances: Set(), anchors: Set(), route: [] }
}

// The one way that the editor changes a topo. The change is made to a copy, which is then checked.
pub fn Topo.changed(self, change: fn(edit Topo) fails Problem) -> Topo {
  var draft = copy self
  change(edit draft)
  draft.check()
  draft
}

pub fn Topo.check(self) {
  if @marks().any(cell => cell.is_ground()) { fail Problem.mark_on_ground }
  for i, bend in @route {
    if i == 0 and not bend.is_ground() { fail Problem.start_above_ground }
    if i > 0 and bend.is_ground() { fail Problem.bend_on_ground }
    if i > 0 and bend == @route[i - 1] { fail Problem.route_crosses_itself }
  }

  path = @path()
  if Set.of(path).size < path.size { fail Problem.route_crosses_itself }
}

// Every cell that the route passes through, from the ground up.
pub fn Topo.path(self) -> List<Cell> {
  var cells = copy @route.first_items(1)
  for i in 1..@route.size { cells.extend(cells_between(@route[i - 1], @route[i])[1..]) }
  cells
}

pub fn Topo.top(self) -> Cell? {
  if @route.size < 2 { none } else { @route[@route.size - 1] }
}

// The stances and the anchors, from the lowest to the highest.
pub fn Topo.marks(self) -> List<Cell> {
  @stances.union(@anchors).keys().sorted_by(cell => (cell.row, cell.column))
}

// A team can stop at the route's two ends, whether or not they're marked.
pub fn Topo.is_stop(self, cell: Cell) -> Bool {
  @stances.has(cell) or @route.first() == cell or @route.last() == cell
}

pub fn Topo.toggle_stance(edit self, cell: Cell) {
  if @stances.has(cell) { @stances.retain(other => other != cell) } else { @stances.add(cell) }
}

pub fn Topo.toggle_anchor(edit self, cell: Cell) {
  if @anchors.has(cell) { @anchors.retain(other => other != cell) } else { @anchors.add(cell) }
}

// A cell on the ground becomes the route's start, and any other becomes its top.
pub fn Topo.extend_route(edit self, cell: Cell) {
  if @route.is_empty() { @route.push(cell.ground_below()) }
  if cell.is_ground() { @route[0] = cell } else { @route.push(cell) }
}

// Adds a bend at this cell, to the leg that it makes the smallest detour from.
pub fn Topo.bend_route(edit self, cell: Cell) {
  var detours = List<Int>()
  for i in 1..@route.size {
    (from, to) = (@route[i - 1], @route[i])
    detours.push(span(from, cell) + span(cell, to) - span(from, to))
  }

  leg = detours.find_min_by(detour => detour) else fail Problem.no_route
  @route.insert(leg + 1, cell)
}

// Removes the uppermost thing at this cell: its marks, a bend, or a line of rock.
pub fn Topo.erase(edit self, cell: Cell) {
  if @stances.has(cell) or @anchors.has(cell) {
    @stances.retain(other => other != cell)
    @anchors.retain(other => other != cell)
  } else if @route.find(cell) is some(bend) {
    _ = @route.remove(bend)
  } else {
    index = @lines.find_last_where(line => cells_between(line.from, line.to).has(cell))
      else fail Problem.nothing_to_erase
    _ = @lines.remove(index)
  }
}
