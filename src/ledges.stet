// Where a team can go on foot, along the ledges that were drawn.
part proofs/ledges

import ./grid { Cell, cells_between, has_no_gaps, max_coordinate }
import ./lengths { Length }
import ./network { Network, is_chain, is_step }
import ./survey { Survey }
import ./topo { Topo }

pub type Ledges {
  pub readonly network: Network,
  // By each cell's slot, the first of the network's lines that passes through it.
  owners: List<Size?>,
  // For each line, a number that it shares with all that it's joined to, directly or not.
  groups: List<Size>,
  // Where a walk may end: the anchors that are on those lines, and their cells on the ground.
  pub readonly ends: List<Cell>,
}
  claim are_owners(@owners, @network.lines) and are_groups(@groups, @network.lines, @owners)

// Whether a walk may end at each of these anchors that's on a ledge, and anywhere on the ground.
pub spec fn Ledges.may_end_at(self, anchors: Set<Cell>) -> Bool {
  every cell: Cell {
    if @are_joined(cell, cell) and (anchors.has(cell) or cell.row == 0) { @ends.has(cell) }
  }
}

pub fn Ledges.new(sketch: Topo, survey: Survey) -> Ledges {
  claim result.network.lines == walkable_lines(sketch, survey)
  claim result.may_end_at(sketch.anchors)

  lines = walkable_lines(sketch, survey)
  owners = owners_of(lines)
  groups = groups_of(lines, owners)
  ends = ends_of(sketch.anchors, owners)
  network = network_of(lines, owners, ends + sketch.route.last_items(1), survey)
  Ledges { network, owners, groups, ends }
}

// The cells of each ledge that was drawn and can be walked.
pub fn walkable_lines(sketch: Topo, survey: Survey) -> List<List<Cell>> {
  claim every cells in result {
    any line in sketch.lines {
      line.rock is :ledge
        and survey.can_walk(line.from, line.to)
        and cells == cells_between(line.from, line.to)
    }
  }

  claim every line in sketch.lines {
    if line.rock is :ledge and survey.can_walk(line.from, line.to) {
      result.has(cells_between(line.from, line.to))
    }
  }

  claim every cells in result { has_no_gaps(cells) }

  var lines = List<List<Cell>>()
  for line in sketch.lines {
    if line.rock is :ledge and survey.can_walk(line.from, line.to) {
      lines.push(cells_between(line.from, line.to))
    }
  }

  lines
}

fn ends_of(anchors: Set<Cell>, owners: [Size?]) -> List<Cell> {
  claim every cell: Cell {
    result.has(cell)
      == ((anchors.has(cell) or cell.row == 0) and owner_at(owners, slot(cell)) is not none)
  }

  ground = List.filled_by(max_coordinate + 1, column => Cell { column, row: 0 })
  prove every cell: Cell {
    if cell.row == 0 { ground[cell.column] == cell }
  }

  (anchors.keys() + ground).filter(cell => owner_at(owners, slot(cell)) is not none)
}

// Each row has a spare slot, so that the one after a cell's is never in the next row.
fn slot(cell: Cell) -> Size { cell.row * (max_coordinate + 2) + cell.column }

fn owner_at(owners: [Size?], at: Size) -> Size? { try owners.get(at) }

fn owners_of(lines: [List<Cell>]) -> List<Size?> {
  claim are_owners(result, lines)

  var owners = List<Size?>()
  for line, cells in lines {
    for cell in cells {
      owners.grow_to(slot(cell) + 1, none)
      if owners[slot(cell)] is none { owners[slot(cell)] = line }
    }
  }

  owners
}

// Lines join where they share a cell, or have cells side by side in one row.
fn groups_of(lines: [List<Cell>], owners: [Size?]) -> List<Size> {
  claim are_groups(result, lines, owners)

  var groups = List.filled_by(lines.size, line => Size(line))
  for line, cells in lines {
    for done, cell in cells {
      invariant every i in 0..line { is_merged(i, lines[i], groups, owners) }
      invariant is_merged(line, cells[..done], groups, owners)

      if owner_at(owners, slot(cell)) is some(other) { merge(edit groups, line, other) }
      if owner_at(owners, slot(cell) + 1) is some(other) { merge(edit groups, line, other) }
    }
  }

  groups
}

fn merge(edit groups: [Size], first: Size, second: Size) {
  claim first < groups.size and second < groups.size and groups[first] == groups[second]
  claim every i in 0..groups.size {
    groups[i]
      == if (old groups)[i] == (old groups)[second] { (old groups)[first] } else { (old groups)[i] }
  }

  (kept, dropped) = (groups[first], groups[second])
  if kept == dropped { return }
  for edit group in groups {
    if group == dropped { group = kept }
  }
}

fn network_of(
  take lines: List<List<Cell>>,
  owners: [Size?],
  stops: [Cell],
  survey: Survey,
) -> Network {
  proved require are_owners(owners, lines), every cells in lines { has_no_gaps(cells) }
  claim result.lines == old lines

  var junctions = Set.of(stops), joints = List<List<Cell>>()
  for line, cells in lines {
    invariant every joint in joints { is_chain(joint, lines) }

    for cell in cells {
      if owners[slot(cell)] != line {
        junctions.add(cell)
      } else if owner_at(owners, slot(cell) + 1) is some(other) and other != line {
        beside = Cell { column: cell.column + 1, row: cell.row }
        junctions.extend([cell, beside])
        joints.push([cell, beside])
      }
    }
  }

  Network(lines, joints, junctions.keys(), survey)
}

// It's none for a cell that isn't on a ledge that can be walked.
fn Ledges.group_at(self, cell: Cell) -> Size? { @groups[try owner_at(@owners, slot(cell))] }

// Whether ledges lead from one of these cells to the other.
pub fn Ledges.are_joined(self, from: Cell, to: Cell) -> Bool {
  @group_at(from) is some(group) and @group_at(to) == group
}

pub fn Ledges.leads_to_ground(self, start: Cell) -> Bool {
  @ends.any(end => end.is_ground() and @are_joined(start, end))
}

// The length of the walk from the top or an anchor to each place where it may end.
pub fn Ledges.walks_from(self, start: Cell, survey: Survey) -> Map<Cell, Length> {
  claim every end, length in result { @are_joined(start, end) and length.is_estimate }
  claim (any end, _ in result { end.row == 0 }) or every end in @ends {
    if end != start and @are_joined(start, end) { result.has(end) }
  }

  var walks = Map<Cell, Length>()
  if @group_at(start) is none { return walks }

  ends = @ends.filter(end => end != start and @are_joined(start, end))
  for i, distance in @network.distances(start, ends) {
    if distance is some(steps) { walks[ends[i]] = survey.walk(start, ends[i], steps) }
  }

  if not (ends.all(end => walks.has(end)) or walks.any((end, _) => end.is_ground())) {
    panic("only reaching the ground cuts a walk off from a ledge that's joined")
  }

  walks
}

pub fn is_too_steep_at(cell: Cell, sketch: Topo, survey: Survey) -> Bool {
  sketch.lines.any(
    line => line.rock is :ledge
      and not survey.can_walk(line.from, line.to)
      and cells_between(line.from, line.to).has(cell)
  )
}
