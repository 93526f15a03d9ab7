// The shortest ways along the ledges.
//
// Only junctions are searched, which are the cells where a walk may start, end or change lines. So
// a long ledge costs no more than a short one. A way never goes on through a cell of the ground.
import ./grid { Cell, has_no_gaps }
import ./survey { Survey }

// The way to a neighboring junction, which is known by its position. `cells` has both ends.
data Link { to: Size, millimeters: F64, cells: List<Cell> }

// `lines` has the cells of each ledge that can be walked.
pub type Network { pub readonly lines: List<List<Cell>>, links: Map<Cell, List<Link>> }
  claim run_along(@links, @lines)
  claim every cells in @lines { has_no_gaps(cells) }

// Whether these cells lead from one to the other, a step at a time along these lines.
pub spec fn is_trail(cells: [Cell], from: Cell, to: Cell, lines: [List<Cell>]) -> Bool {
  cells.size > 0 and cells[0] == from and cells[cells.size - 1] == to and is_chain(cells, lines)
}

pub spec fn is_chain(cells: [Cell], lines: [List<Cell>]) -> Bool {
  every i in 1..cells.size { is_step(cells[i - 1], cells[i], lines) }
}

// Whether two cells follow each other in a line, or are each in one and side by side in a row.
pub spec fn is_step(from: Cell, to: Cell, lines: [List<Cell>]) -> Bool {
  follows(from, to, lines)
    or follows(to, from, lines)
    or (from.row == to.row
      and (from.column - to.column).abs() == 1
      and is_on(from, lines)
      and is_on(to, lines))
}

pub spec fn follows(first: Cell, second: Cell, lines: [List<Cell>]) -> Bool {
  any cells in lines {
    any i in 1..cells.size { cells[i - 1] == first and cells[i] == second }
  }
}

pub spec fn is_on(cell: Cell, lines: [List<Cell>]) -> Bool {
  any cells in lines { cells.has(cell) }
}

pub proof fn trail_has_no_gaps(network: Network, cells: [Cell]) {
  require cells.size > 1, is_chain(cells, network.lines)
  claim has_no_gaps(cells) and every cell in cells { is_on(cell, network.lines) }
}

spec fn run_along(links: Map<Cell, List<Link>>, lines: [List<Cell>]) -> Bool {
  every from, outgoing in links {
    every link in outgoing { link.cells.first() == from and is_chain(link.cells, lines) }
  }
}

// Each of the `joints` is two cells that are side by side, and both have to be junctions.
pub fn Network.new(
  take lines: List<List<Cell>>,
  joints: [List<Cell>],
  junctions: [Cell],
  survey: Survey,
) -> Network {
  proved require every cells in lines { has_no_gaps(cells) }
  proved require every cells in joints { is_chain(cells, lines) }
  claim result.lines == old lines

  var links = Map.of(junctions, cell => (cell, List<Link>()))
  for cells in lines {
    invariant run_along(links, lines)

    add_line(edit links, cells, survey.steps_on_foot(cells))
  }

  // Where a slanting line takes the same step, a level one would cut its corner.
  for cells in joints {
    if not links[cells[0]].any(link => links.key_at(link.to) == cells[1]) {
      add_line(edit links, cells, survey.steps_on_foot(cells))
    }
  }

  Network { lines, links }
}

fn add_line(edit links: Map<Cell, List<Link>>, cells: [Cell], steps: [F64]) {
  claim every lines: List<List<Cell>> {
    if run_along(old links, lines) and is_chain(cells, lines) { run_along(links, lines) }
  }

  var previous: Size? = none
  for i, cell in cells {
    if not links.has(cell) { continue }
    if previous is some(start) {
      millimeters = steps[start..i].sum()
      add_link(edit links, copy cells[start..=i], millimeters)
      add_link(edit links, cells[start..=i].reversed(), millimeters)
    }

    previous = i
  }
}

// Of the links between two junctions, only the shortest is kept.
fn add_link(edit links: Map<Cell, List<Link>>, take cells: List<Cell>, millimeters: F64) {
  claim every lines: List<List<Cell>> {
    if run_along(old links, lines) and is_chain(old cells, lines) { run_along(links, lines) }
  }

  to = links.position(cells[cells.size - 1]) else panic("a link ends at a junction")
  edit outgoing = links[cells[0]]
  if outgoing.any(link => link.to == to and link.millimeters <= millimeters) { return }
  outgoing.retain(link => link.to != to)
  outgoing.push(Link { to, millimeters, cells })
}

fn Network.number_of(self, junction: Cell) -> Size {
  @links.position(junction) else panic("walks start and end at junctions")
}

// How far it is from one junction to each of these, or none where there's no way.
pub fn Network.distances(self, from: Cell, ends: [Cell]) -> List<F64?> {
  found = @spread(from)
  ends.map(end => {
    distance = found[@number_of(end)]
    if distance < F64.infinity() { distance } else { none }
  })
}

// The cells of the shortest way between two junctions, including both. There has to be one.
pub fn Network.trail(self, from: Cell, to: Cell) -> List<Cell> {
  claim is_trail(result, from, to, @lines)

  left = @spread(to)
  if left[@number_of(from)] == F64.infinity() { panic("there's a way") }

  var trail: List<Cell> = [from], at = from
  while at != to {
    invariant is_trail(trail, from, at, @lines)

    next = @links[at].min_by(link => {
      end = @links.key_at(link.to)
      if end.is_ground() and end != to { F64.infinity() } else { link.millimeters + left[link.to] }
    }) else panic("there's a way")

    trail.extend(next.cells[1..])
    at = trail[trail.size - 1]
  }

  trail
}

// The distance to every junction, by Dijkstra's algorithm.
fn Network.spread(self, from: Cell) -> List<F64> {
  start = @number_of(from)
  var found = List.filled(@links.size, F64.infinity()), queue = Heap<(F64, Size)>()
  found[start] = 0.0
  queue.push((0.0, start), is_nearer)
  while queue.pop(is_nearer) is some((distance, at)) {
    if distance > found[at] or (at != start and @links.key_at(at).is_ground()) { continue }
    for link in @links.value_at(at) {
      further = distance + link.millimeters
      if further < found[link.to] {
        found[link.to] = further
        queue.push((further, link.to), is_nearer)
      }
    }
  }

  found
}

fn is_nearer(first: (F64, Size), second: (F64, Size)) -> Bool { first.0 < second.0 }
