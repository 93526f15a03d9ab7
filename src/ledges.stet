// Where a team can go on foot, along the ledges that were drawn.
import ./grid { Cell, cells_between, max_coordinate }
import ./lengths { Length }
import ./network { Network }
import ./survey { Survey }
import ./topo { Topo }

pub type Ledges {
  // The cells of each line that can be walked.
  pub readonly lines: List<List<Cell>>,
  // By each cell's slot, the first of those lines that passes through it.
  owners: List<Size?>,
  // For each line, a number that it shares with all that it's joined to, directly or not.
  groups: List<Size>,
  // Where a walk may end: the anchors that are on those lines, and their cells on the ground.
  ends: List<Cell>,
  network: Network,
}

// Whether these cells lead from one to the other, a step at a time along these lines.
pub spec fn is_trail(cells: [Cell], from: Cell, to: Cell, lines: [List<Cell>]) -> Bool {
  cells.size > 0
    and cells[0] == from
    and cells[cells.size - 1] == to
    and every i in 1..cells.size { is_step(cells[i - 1], cells[i], lines) }
}

// Whether two cells follow each other in a line, or are each in one and side by side in a row.
pub spec fn is_step(from: Cell, to: Cell, lines: [List<Cell>]) -> Bool {
  follows(from, to, lines)
    or follows(to, from, lines)
    or (from.row == to.row
      and (from.column - to.column).abs() == 1
      and is_on(from, lines)
      and is_on(to, lines))
}

pub spec fn follows(first: Cell, second: Cell, lines: [List<Cell>]) -> Bool {
  any cells in lines {
    any i in 1..cells.size { cells[i - 1] == first and cells[i] == second }
  }
}

pub spec fn is_on(cell: Cell, lines: [List<Cell>]) -> Bool {
  any cells in lines { cells.has(cell) }
}

pub fn Ledges.new(sketch: Topo, survey: Survey) -> Ledges {
  walkable =
    sketch.lines.filter(line => line.rock is :ledge and survey.can_walk(line.from, line.to))
  lines = walkable.map(line => cells_between(line.from, line.to))
  owners = owners_of(lines)
  ground = List.filled_by(max_coordinate + 1, column => Cell { column, row: 0 })
  ends = (sketch.anchors.keys() + ground).filter(cell => owner_at(owners, slot(cell)) is not none)
  Ledges {
    lines,
    owners,
    groups: groups_of(lines, owners),
    ends,
    network: network_of(lines, owners, ends + sketch.route.last_items(1), survey),
  }
}

// Each row has a spare slot, so that the one after a cell's is never in the next row.
fn slot(cell: Cell) -> Size { cell.row * (max_coordinate + 2) + cell.column }

fn owner_at(owners: [Size?], at: Size) -> Size? { try owners.get(at) }

fn owners_of(lines: [List<Cell>]) -> List<Size?> {
  var owners = List<Size?>()
  for line, cells in lines {
    for cell in cells {
      owners.grow_to(slot(cell) + 1, none)
      if owners[slot(cell)] is none { owners[slot(cell)] = line }
    }
  }

  owners
}

// Lines join where they share a cell, or have cells side by side in one row.
fn groups_of(lines: [List<Cell>], owners: [Size?]) -> List<Size> {
  var groups = List.filled_by(lines.size, line => Size(line))
  for line, cells in lines {
    for cell in cells {
      if owner_at(owners, slot(cell)) is some(other) { merge(edit groups, line, other) }
      if owner_at(owners, slot(cell) + 1) is some(other) { merge(edit groups, line, other) }
    }
  }

  groups
}

fn merge(edit groups: [Size], first: Size, second: Size) {
  (kept, dropped) = (groups[first], groups[second])
  if kept == dropped { return }
  for edit group in groups {
    if group == dropped { group = kept }
  }
}

fn network_of(lines: [List<Cell>], owners: [Size?], stops: [Cell], survey: Survey) -> Network {
  var junctions = Set.of(stops), joints = List<List<Cell>>()
  for line, cells in lines {
    for cell in cells {
      if owners[slot(cell)] != line {
        junctions.add(cell)
      } else if owner_at(owners, slot(cell) + 1) is some(other) and other != line {
        beside = Cell { column: cell.column + 1, row: cell.row }
        junctions.extend([cell, beside])
        joints.push([cell, beside])
      }
    }
  }

  Network(lines, joints, junctions.keys(), survey)
}

// It's none for a cell that isn't on a ledge that can be walked.
fn Ledges.group_at(self, cell: Cell) -> Size? { @groups[try owner_at(@owners, slot(cell))] }

// Whether ledges lead from one of these cells to the other.
pub fn Ledges.are_joined(self, from: Cell, to: Cell) -> Bool {
  @group_at(from) is some(group) and @group_at(to) == group
}

pub fn Ledges.leads_to_ground(self, start: Cell) -> Bool {
  @ends.any(end => end.is_ground() and @are_joined(start, end))
}

// The length of the walk from the top or an anchor to each place where it may end.
pub fn Ledges.walks_from(self, start: Cell, survey: Survey) -> Map<Cell, Length> {
  var walks = Map<Cell, Length>()
  if @group_at(start) is none { return walks }

  ends = @ends.filter(end => end != start and @are_joined(start, end))
  for i, distance in @network.distances(start, ends) {
    // A walk ends on reaching the ground, which may cut it off from some.
    if distance is some(steps) { walks[ends[i]] = survey.walk(start, ends[i], steps) }
  }

  walks
}

// The cells of one of those walks, in order.
pub fn Ledges.trail(self, from: Cell, to: Cell) -> List<Cell> { @network.trail(from, to) }

pub fn is_too_steep_at(cell: Cell, sketch: Topo, survey: Survey) -> Bool {
  sketch.lines.any(
    line => line.rock is :ledge
      and not survey.can_walk(line.from, line.to)
      and cells_between(line.from, line.to).has(cell)
  )
}
