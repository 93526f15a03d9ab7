// The state of the editor, and what the user can do to it. It knows nothing about the screen.
import ./grid { Cell }
import ./study { Study }
import ./topo { Line, Problem, Rock, Topo }

// What the keys are doing at the moment.
pub type Mode =
  | roaming
  // A line of rock runs from this cell to the cursor, and isn't in the topo yet.
  | drawing(Rock, Cell)

// A change that one key makes at the cursor.
pub type Tool = route | bend | stance | anchor | eraser

pub data App {
  study: Frozen<Study>,
  cursor: Cell,
  mode: Mode = :roaming,
  shows_shortened: Bool = false,
  // It's shown until the next key.
  notice: Text = "",
  undone: List<Frozen<Topo>> = [],
  past: List<Frozen<Topo>> = [],
}

pub fn App.new(sketch: Topo) -> App {
  App {
    study: Frozen.of(Study(sketch)),
    cursor: sketch.route.first() else Cell { column: 20, row: 0 },
  }
}

pub fn App.move_cursor(edit self, right: Int, up: Int) { @cursor = @cursor.moved(right, up) }

// Goes to the next stance or anchor above the cursor, or the next one below it.
pub fn App.jump(edit self, is_upward: Bool) {
  here = (@cursor.row, @cursor.column)
  marks = @study.sketch.marks()
  next = if is_upward {
    marks.first_where(mark => (mark.row, mark.column) > here)
  } else {
    marks.last_where(mark => (mark.row, mark.column) < here)
  }

  @cursor = next else if is_upward { @cursor } else { @cursor.ground_below() }
}

pub fn App.use_tool(edit self, tool: Tool) {
  cell = @cursor
  @change((edit draft) => match tool {
    :route => draft.extend_route(cell)
    :bend => draft.bend_route(cell)
    :stance => draft.toggle_stance(cell)
    :anchor => draft.toggle_anchor(cell)
    :eraser => draft.erase(cell)
  })
}

// Adds the line that's being drawn, and starts another where it ends. Pinning twice in one place
// stops drawing.
pub fn App.pin_line(edit self, rock: Rock, from: Cell) {
  line = Line { rock, from, to: @cursor }
  if line.from == line.to { return @cancel() }
  @change((edit draft) => draft.lines.push(line))
  @mode = :drawing(rock, @cursor)
}

pub fn App.cancel(edit self) { @mode = :roaming }

// Makes a change that can be undone, or says why it's refused.
fn App.change(edit self, apply: fn(edit Topo) fails Problem) {
  before = copy @study.sketch
  after = before.changed(apply) catch problem { return @notice.add(problem.message) }
  if after == before { return }

  @past.push(Frozen.of(before))
  @undone.clear()
  @study = Frozen.of(Study(after))
}

pub fn App.undo(edit self) {
  earlier = @past.pop() else return @notice.add("There's nothing to undo.")
  @undone.push(Frozen.of(@study.sketch))
  @study = Frozen.of(Study(earlier))
}

pub fn App.redo(edit self) {
  later = @undone.pop() else return @notice.add("There's nothing to redo.")
  @past.push(Frozen.of(@study.sketch))
  @study = Frozen.of(Study(later))
}
