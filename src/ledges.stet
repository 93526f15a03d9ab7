// Where a team can go on foot, along the ledges that were drawn.
import ./grid { Cell, cells_between }
import ./survey { Survey }
import ./topo { Topo }

pub fn is_too_steep_at(cell: Cell, sketch: Topo, survey: Survey) -> Bool {
  sketch.lines.any(
    line => line.rock is :ledge
      and not survey.can_walk(line.from, line.to)
      and cells_between(line.from, line.to).has(cell)
  )
}
