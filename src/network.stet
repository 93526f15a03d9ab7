// The shortest ways along the ledges.
//
// Only junctions are searched, which are the cells where a walk may start, end or change lines. So
// a long ledge costs no more than a short one. A way never goes on through a cell of the ground.
import ./grid { Cell }
import ./survey { Survey }

// The way to a neighboring junction, which is known by its position. `cells` has both ends.
data Link { to: Size, millimeters: F64, cells: List<Cell> }

pub type Network { links: Map<Cell, List<Link>> }

// Each of the `joints` is two cells that are side by side, and both have to be junctions.
pub fn Network.new(
  lines: [List<Cell>],
  joints: [List<Cell>],
  junctions: [Cell],
  survey: Survey,
) -> Network {
  var network = Network { links: Map.of(junctions, cell => (cell, List<Link>())) }
  for cells in lines { network.add_line(cells, survey.steps_on_foot(cells)) }

  // Where a slanting line takes the same step, a level one would cut its corner.
  for cells in joints {
    if not network.links[cells[0]].any(link => network.links.key_at(link.to) == cells[1]) {
      network.add_line(cells, survey.steps_on_foot(cells))
    }
  }

  network
}

fn Network.add_line(edit self, cells: [Cell], steps: [F64]) {
  var previous: Size? = none
  for i, cell in cells {
    if not @links.has(cell) { continue }
    if previous is some(start) {
      millimeters = steps[start..i].sum()
      @add_link(copy cells[start..=i], millimeters)
      @add_link(cells[start..=i].reversed(), millimeters)
    }

    previous = i
  }
}

// Of the links between two junctions, only the shortest is kept.
fn Network.add_link(edit self, take cells: List<Cell>, millimeters: F64) {
  to = @number_of(cells[cells.size - 1])
  edit links = @links[cells[0]]
  if links.any(link => link.to == to and link.millimeters <= millimeters) { return }
  links.retain(link => link.to != to)
  links.push(Link { to, millimeters, cells })
}

fn Network.number_of(self, junction: Cell) -> Size {
  @links.position(junction) else panic("walks start and end at junctions")
}

// How far it is from one junction to each of these, or none where there's no way.
pub fn Network.distances(self, from: Cell, ends: [Cell]) -> List<F64?> {
  found = @spread(from)
  ends.map(end => {
    distance = found[@number_of(end)]
    if distance < F64.infinity() { distance } else { none }
  })
}

// The cells of the shortest way between two junctions, including both. There has to be one.
pub fn Network.trail(self, from: Cell, to: Cell) -> List<Cell> {
  left = @spread(to)
  if left[@number_of(from)] == F64.infinity() { panic("there's a way") }

  var trail: List<Cell> = [from], at = from
  while at != to {
    next = @links[at].min_by(link => {
      end = @links.key_at(link.to)
      if end.is_ground() and end != to { F64.infinity() } else { link.millimeters + left[link.to] }
    }) else panic("there's a way")

    trail.extend(next.cells[1..])
    at = trail[trail.size - 1]
  }

  trail
}

// The distance to every junction, by Dijkstra's algorithm.
fn Network.spread(self, from: Cell) -> List<F64> {
  start = @number_of(from)
  var found = List.filled(@links.size, F64.infinity()), queue = Heap<(F64, Size)>()
  found[start] = 0.0
  queue.push((0.0, start), is_nearer)
  while queue.pop(is_nearer) is some((distance, at)) {
    if distance > found[at] or (at != start and @links.key_at(at).is_ground()) { continue }
    for link in @links.value_at(at) {
      further = distance + link.millimeters
      if further < found[link.to] {
        found[link.to] = further
        queue.push((further, link.to), is_nearer)
      }
    }
  }

  found
}

fn is_nearer(first: (F64, Size), second: (F64, Size)) -> Bool { first.0 < second.0 }
