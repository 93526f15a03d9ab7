// Where a team can go on foot, along the ledges that were drawn.
import ./grid { Cell, cells_between, max_coordinate }
import ./survey { Survey }
import ./topo { Topo }

pub type Ledges {
  // The cells of each line that can be walked.
  pub readonly lines: List<List<Cell>>,
  // By each cell's slot, the first of those lines that passes through it.
  owners: List<Size?>,
  // For each line, a number that it shares with all that it's joined to, directly or not.
  groups: List<Size>,
}

pub fn Ledges.new(sketch: Topo, survey: Survey) -> Ledges {
  walkable =
    sketch.lines.filter(line => line.rock is :ledge and survey.can_walk(line.from, line.to))
  lines = walkable.map(line => cells_between(line.from, line.to))
  owners = owners_of(lines)
  Ledges { lines, owners, groups: groups_of(lines, owners) }
}

// Each row has a spare slot, so that the one after a cell's is never in the next row.
fn slot(cell: Cell) -> Size { cell.row * (max_coordinate + 2) + cell.column }

fn owner_at(owners: [Size?], at: Size) -> Size? { try owners.get(at) }

fn owners_of(lines: [List<Cell>]) -> List<Size?> {
  var owners = List<Size?>()
  for line, cells in lines {
    for cell in cells {
      owners.grow_to(slot(cell) + 1, none)
      if owners[slot(cell)] is none { owners[slot(cell)] = line }
    }
  }

  owners
}

// Lines join where they share a cell, or have cells side by side in one row.
fn groups_of(lines: [List<Cell>], owners: [Size?]) -> List<Size> {
  var groups = List.filled_by(lines.size, line => Size(line))
  for line, cells in lines {
    for cell in cells {
      if owner_at(owners, slot(cell)) is some(other) { merge(edit groups, line, other) }
      if owner_at(owners, slot(cell) + 1) is some(other) { merge(edit groups, line, other) }
    }
  }

  groups
}

fn merge(edit groups: [Size], first: Size, second: Size) {
  (kept, dropped) = (groups[first], groups[second])
  if kept == dropped { return }
  for edit group in groups {
    if group == dropped { group = kept }
  }
}

// It's none for a cell that isn't on a ledge that can be walked.
fn Ledges.group_at(self, cell: Cell) -> Size? { @groups[try owner_at(@owners, slot(cell))] }

// Whether ledges lead from one of these cells to the other.
pub fn Ledges.are_joined(self, from: Cell, to: Cell) -> Bool {
  @group_at(from) is some(group) and @group_at(to) == group
}

pub fn is_too_steep_at(cell: Cell, sketch: Topo, survey: Survey) -> Bool {
  sketch.lines.any(
    line => line.rock is :ledge
      and not survey.can_walk(line.from, line.to)
      and cells_between(line.from, line.to).has(cell)
  )
}
