// Any two cells that a trail leads between are in one group.
part of ledges

spec fn are_owners(owners: [Size?], lines: [List<Cell>]) -> Bool {
  has_true_owners(owners, lines) and has_every_owner(owners, lines)
}

spec fn has_true_owners(owners: [Size?], lines: [List<Cell>]) -> Bool {
  every cell: Cell {
    if owner_at(owners, slot(cell)) is some(line) { line < lines.size and lines[line].has(cell) }
  }
}

spec fn has_every_owner(owners: [Size?], lines: [List<Cell>]) -> Bool {
  every cells in lines {
    every cell in cells { owner_at(owners, slot(cell)) is not none }
  }
}

spec fn are_groups(groups: [Size], lines: [List<Cell>], owners: [Size?]) -> Bool {
  groups.size == lines.size and every i in 0..lines.size { is_merged(i, lines[i], groups, owners) }
}

// Whether a line is in the group of the owner of each of these cells, and of the cell to its right.
spec fn is_merged(line: Int, cells: [Cell], groups: [Size], owners: [Size?]) -> Bool {
  every cell in cells {
    shares_group(line, owner_at(owners, slot(cell)), groups)
      and shares_group(line, owner_at(owners, slot(cell) + 1), groups)
  }
}

spec fn shares_group(line: Int, owner: Size?, groups: [Size]) -> Bool {
  other = owner else return true
  0 <= line < groups.size and other < groups.size and groups[line] == groups[other]
}

proof fn step_is_joined(ledges: Ledges, from: Cell, to: Cell) {
  require is_step(from, to, ledges.network.lines)
  claim ledges.are_joined(from, to)
}

pub proof fn chain_is_joined(ledges: Ledges, cells: [Cell], last: Int) {
  require is_chain(cells, ledges.network.lines), 0 < last < cells.size
  claim ledges.are_joined(cells[0], cells[last])

  step_is_joined(ledges, cells[last - 1], cells[last])
  if last > 1 { chain_is_joined(ledges, cells, last - 1) }
}
