// The dialogs for a measured length, and for the ropes and the scale.
import extra/term_ui as ui
import extra/tui { Style }
import ./app { App, Subject }
import ./clipping { wrapped }
import ./grid { Cell }
import ./layout { Area, Stack, framed }
import ./lengths { with_unit }
import ./report

const dialog_width = 50
const title_width = 29

// The widest length that can be entered, and the cursor after it.
const input_width = 7

// Draws the dialog, if one is open, and returns the part of the screen that it hides.
pub fn dialog(edit app: App, screen: Area) -> Area? {
  mode = copy app.mode
  if mode is :choosing_gear {
    return framed("gear", "Ropes and scale, in meters", dialog_width, screen, (edit rows) => {
      gear_form(edit app, edit rows)
    })
  }

  :measuring(subject, from, to) = mode else return none
  title = "The {subject.name} from {report.ends(from, to, app.study.drawing)}"
  framed("length", title, dialog_width, screen, (edit rows) => {
    length_form(edit app, subject, from, to, edit rows)
  })
}

fn length_form(edit app: App, subject: Subject, from: Cell, to: Cell, edit rows: Stack) {
  width = rows.width()
  rows.add(
    () => if length_input("meters", edit app.typed_length, width, "measured length in meters") {
      app.enter_length(subject, from, to)
    }
  )

  replaced = app.replaced_by(subject, from, to)
  warnings = replaced.flat_map(earlier => {
    stretch = report.ends(earlier.from, earlier.to, app.study.drawing)
    wrapped("This replaces {with_unit(earlier.meters)}, from {stretch}.", width)
  })

  for line in warnings { rows.add(() => ui.label(line)) }

  if not replaced.is_empty() and ui.is_pressed(:char('d'), mods: :ctrl, help: "forget that") {
    app.record_length(subject, from, to, none)
  }

  if ui.is_pressed(:escape, help: "cancel") { app.cancel() }
  rows.add(() => ui.key_help())
}

fn gear_form(edit app: App, edit rows: Stack) {
  entered = [
    form_field("Rope", edit app.form.rope, edit rows),
    form_field("Second rope, if any", edit app.form.second_rope, edit rows),
    form_field("Reserve", edit app.form.reserve, edit rows),
    form_field("Lost from a shortened rope", edit app.form.cut, edit rows),
    form_field("Height of one row", edit app.form.scale, edit rows),
  ]
  if entered.has(true) { app.submit_form() }
  if ui.is_pressed(:escape) { app.cancel() }
  rows.add(() => ui.label("Tab next field  Enter apply  Esc cancel", style: Style { dim: true }))
}

// Returns true at Enter. On a narrow screen, the title gives way to the length.
fn form_field(title: Str, edit value: Text, edit rows: Stack) -> Bool {
  width = rows.width()
  var is_entered = false
  rows.add(() => ui.row(() => {
    ui.label(title, width: :fixed((width - input_width).clamp(0, title_width)))
    is_entered = length_input(title, edit value, width)
  }))

  is_entered
}

// An input scrolls if it's too narrow for its length, so it's hidden instead.
fn length_input(name: Str, edit value: Text, room: Size, placeholder: Str = "") -> Bool {
  ui.text_input(name, edit value, placeholder, if room < input_width { :fixed(0) } else { :fill })
}
