// The dialogs for a measured length, and for the ropes and the scale.
import extra/term_ui as ui
import extra/tui { Style }
import ./app { App, Subject }
import ./clipping { wrapped }
import ./grid { Cell }
import ./layout { Area }
import ./lengths { with_unit }
import ./report

const dialog_width = 50
const title_width = 29

// The widest length that can be entered, and the cursor after it.
const input_width = 7

// Draws the dialog, if one is open, and returns the part of the screen that it hides.
pub fn dialog(edit app: App, screen: Area) -> Area? {
  mode = copy app.mode
  if mode is :choosing_gear {
    return framed("gear", "Ropes and scale, in meters", screen, width => gear_form(edit app, width))
  }

  :measuring(subject, from, to) = mode else return none
  title = "The {subject.name} from {report.ends(from, to, app.study.drawing)}"
  framed("length", title, screen, width => length_form(edit app, subject, from, to, width))
}

// `form` is given the width inside the border and its padding, and returns how many rows it drew.
fn framed(name: Str, title: Str, screen: Area, form: fn(Size) -> Size) -> Area {
  width = min(dialog_width, screen.width)
  var rows: Size = 0
  ui.dialog(name, title, width: :fixed(dialog_width), () => { rows = form(max(width - 4, 0)) })

  height = min(rows + 2, screen.height)
  Area { column: (screen.width - width) / 2, row: (screen.height - height) / 2, width, height }
}

fn length_form(edit app: App, subject: Subject, from: Cell, to: Cell, width: Size) -> Size {
  if length_input("meters", edit app.typed_length, width, "measured length in meters") {
    app.enter_length(subject, from, to)
  }

  replaced = app.replaced_by(subject, from, to)
  warnings = replaced.flat_map(earlier => {
    stretch = report.ends(earlier.from, earlier.to, app.study.drawing)
    wrapped("This replaces {with_unit(earlier.meters)}, from {stretch}.", width)
  })

  for line in warnings { ui.label(line) }

  if not replaced.is_empty() and ui.is_pressed(:char('d'), mods: :ctrl, help: "forget that") {
    app.record_length(subject, from, to, none)
  }

  if ui.is_pressed(:escape, help: "cancel") { app.cancel() }
  ui.key_help()
  warnings.size + 2
}

fn gear_form(edit app: App, width: Size) -> Size {
  entered = [
    form_field("Rope", edit app.form.rope, width),
    form_field("Second rope, if any", edit app.form.second_rope, width),
    form_field("Reserve", edit app.form.reserve, width),
    form_field("Lost from a shortened rope", edit app.form.cut, width),
    form_field("Height of one row", edit app.form.scale, width),
  ]
  if entered.has(true) { app.submit_form() }
  if ui.is_pressed(:escape) { app.cancel() }
  ui.label("Tab next field  Enter apply  Esc cancel", style: Style { dim: true })
  entered.size + 1
}

// Returns true at Enter. On a narrow screen, the title gives way to the length.
fn form_field(title: Str, edit value: Text, width: Size) -> Bool {
  var is_entered = false
  ui.row(() => {
    ui.label(title, width: :fixed((width - input_width).clamp(0, title_width)))
    is_entered = length_input(title, edit value, width)
  })

  is_entered
}

// An input scrolls if it's too narrow for its length, so it's hidden instead.
fn length_input(name: Str, edit value: Text, room: Size, placeholder: Str = "") -> Bool {
  ui.text_input(name, edit value, placeholder, if room < input_width { :fixed(0) } else { :fill })
}
