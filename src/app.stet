// The state of the editor, and what the user can do to it. It knows nothing about the screen.
import ./form { Form }
import ./grid { Cell }
import ./lengths { Distance }
import ./sheet
import ./study { Study }
import ./topo { Line, Measurement, Problem, Rock, Topo }

// What the keys are doing at the moment.
pub type Mode =
  | roaming
  // A line of rock runs from this cell to the cursor, and isn't in the topo yet.
  | drawing(Rock, Cell)
  // The user is choosing where a rappel from this anchor lands.
  | aiming(Cell)
  // The user is typing a length.
  | measuring(Subject, Cell, Cell)
  | choosing_gear
  | reading_help
  // The lines of the sheet fill the screen.
  | previewing(Frozen<List<Text>>)

pub type Subject = climb | rappel

// A change that one key makes at the cursor.
pub type Tool = route | bend | stance | anchor | eraser

const distance_hint = "Enter meters from 0.1 to 10000, such as 27.5."

pub data App {
  study: Frozen<Study>,
  cursor: Cell,
  mode: Mode = :roaming,
  typed_length: Text = "",
  form: Form,
  shows_shortened: Bool = false,
  // How far the preview is scrolled sideways.
  preview_column: Size = 0,
  prints_on_exit: Bool = false,
  // It's shown until the next key.
  notice: Text = "",
  // It's shown until a save works.
  save_failure: Text? = none,
  undone: List<Frozen<Topo>> = [],
  past: List<Frozen<Topo>> = [],
}

pub fn App.new(sketch: Topo) -> App {
  App {
    study: Frozen.of(Study(sketch)),
    cursor: sketch.route.first() else Cell { column: 20, row: 0 },
    form: Form.of_topo(sketch),
  }
}

pub fn App.move_cursor(edit self, right: Int, up: Int) { @cursor = @cursor.moved(right, up) }

// Goes to the next stance or anchor above the cursor, or the next one below it.
pub fn App.jump(edit self, is_upward: Bool) {
  here = (@cursor.row, @cursor.column)
  marks = @study.sketch.marks()
  next = if is_upward {
    marks.first_where(mark => (mark.row, mark.column) > here)
  } else {
    marks.last_where(mark => (mark.row, mark.column) < here)
  }

  @cursor = next else if is_upward { @cursor } else { @cursor.ground_below() }
}

pub fn App.use_tool(edit self, tool: Tool) {
  cell = @cursor
  measured = @study.sketch.measurement_count()
  @change((edit draft) => match tool {
    :route => draft.extend_route(cell)
    :bend => draft.bend_route(cell)
    :stance => draft.toggle_stance(cell)
    :anchor => draft.toggle_anchor(cell)
    :eraser => draft.erase(cell)
  })

  lost = measured - @study.sketch.measurement_count()
  if lost > 0 {
    @notice.add(
      "That also removed {lost.with_noun("measurement", "measurements")}. Press u to undo it."
    )
  }
}

// Adds the line that's being drawn, and starts another where it ends. Pinning twice in one place
// stops drawing.
pub fn App.pin_line(edit self, rock: Rock, from: Cell) {
  line = Line { rock, from, to: @cursor }
  if line.from == line.to { return @cancel() }
  @change((edit draft) => draft.lines.push(line))
  @mode = :drawing(rock, @cursor)
}

pub fn App.measure_climb(edit self) {
  (from, to) = @study.sketch.section_at(@cursor) catch problem { return @refuse(problem) }
  @ask_for_length(:climb, from, to)
}

pub fn App.aim_rappel(edit self) {
  if not @study.sketch.anchors.has(@cursor) { return @refuse(:not_an_anchor) }
  @mode = :aiming(@cursor)
}

pub fn App.measure_rappel(edit self, from: Cell) {
  to = @study.sketch.landing(from, @cursor) catch problem { return @refuse(problem) }
  @ask_for_length(:rappel, from, to)
}

fn App.ask_for_length(edit self, subject: Subject, from: Cell, to: Cell) {
  @typed_length.clear()
  @mode = :measuring(subject, from, to)
}

// The measurements that a new one between these cells would replace.
pub fn App.replaced_by(self, subject: Subject, from: Cell, to: Cell) -> List<Measurement> {
  match subject {
    :climb => @study.sketch.climbs_overlapping(from, to)
    :rappel => @study.sketch.rappels.filter(rappel => (rappel.from, rappel.to) == (from, to))
  }
}

pub fn App.enter_length(edit self, subject: Subject, from: Cell, to: Cell) {
  meters = lengths.parse_distance(@typed_length) else return @notice.add(distance_hint)
  @record_length(subject, from, to, meters)
}

// With no length, the sketch decides again.
pub fn App.record_length(edit self, subject: Subject, from: Cell, to: Cell, meters: Distance?) {
  @mode = :roaming
  @change((edit draft) => match subject {
    :climb => draft.measure_climb(to, meters)
    :rappel => draft.measure_rappel(from, to, meters)
  })
}

pub fn App.open_form(edit self) {
  @form = Form.of_topo(@study.sketch)
  @mode = :choosing_gear
}

pub fn App.submit_form(edit self) {
  (gear, scale) = @form.read() catch mistake { return @notice.add(mistake.message) }
  @mode = :roaming
  @change((edit draft) => (draft.gear, draft.scale) = (gear, scale))
}

pub fn App.preview(edit self) {
  @preview_column = 0
  @mode = :previewing(Frozen.of(sheet.lines(@study)))
}

pub fn App.cancel(edit self) { @mode = :roaming }

fn App.refuse(edit self, problem: Problem) { @notice.add("{problem.message}") }

// Makes a change that can be undone, or says why it's refused.
fn App.change(edit self, apply: fn(edit Topo) fails Problem) {
  before = copy @study.sketch
  after = before.changed(apply) catch problem { return @refuse(problem) }
  if after == before { return }

  @past.push(Frozen.of(before))
  @undone.clear()
  @study = Frozen.of(Study(after))
}

pub fn App.undo(edit self) {
  earlier = @past.pop() else return @notice.add("There's nothing to undo.")
  @undone.push(Frozen.of(@study.sketch))
  @study = Frozen.of(Study(earlier))
}

pub fn App.redo(edit self) {
  later = @undone.pop() else return @notice.add("There's nothing to redo.")
  @past.push(Frozen.of(@study.sketch))
  @study = Frozen.of(Study(later))
}
