// What fills the screen: the face and the plans with their status line, the preview, or the help.
import extra/term_ui as ui
import extra/tui { Style }
import ./app { App }
import ./clipping { from_column, wrapped }
import ./face
import ./help
import ./layout { Area, Stack, whole_label }
import ./report { Remark, Tone }

const plans_width = 37

const first_steps = "Move up the face with the arrows, and press r at each turn of the route. Mark its stances with s, and its anchors with a."

// `covered` is the part of the screen that a dialog hides.
pub fn editor(app: App, screen: Area, covered: Area?) {
  var status = screen
  ui.with_size((_, rows) => ui.row(height: :fill, () => {
    status = screen.below(rows)
    ui.panel("Topo", width: :fill, () => ui.canvas((edit frame) => face.paint(edit frame, app)))
    ui.panel(
      "Plans (Tab to switch)",
      width: :fixed(plans_width),
      () => ui.with_size((width, height) => {
        plans(app, screen.inside_right_panel(width, height), covered)
      }),
    )
  }))

  if app.notice.is_empty() {
    whole_label(report.describe_cell(app.study, app.cursor), Style {}, status, covered)
  } else {
    whole_label(app.notice, Style { color: :yellow, bold: true }, status, covered)
  }
}

table tone_style(tone: Tone) -> Style {
  :heading  => Style { bold: true }
  :plain    => Style {}
  :estimate => Style { color: :yellow }
  :warning  => Style { color: :red }
}

fn plans(app: App, inside: Area, covered: Area?) {
  study = app.study
  if study.sketch.top() is none { return ui.text(first_steps) }

  var rows = Stack(inside)
  for (plan, is_chosen) in [
    (study.full, not app.shows_shortened),
    (study.shortened, app.shows_shortened),
  ] {
    for line in wrapped(report.summary(plan), inside.width) {
      area = rows.rest()
      rows.add(() => whole_label(line, Style { reverse: is_chosen }, area, covered))
    }
  }

  rows.add(() => ui.label(report.estimate_note, style: tone_style(:estimate)))
  rows.add(() => ui.separator())
  plan = if app.shows_shortened { study.shortened } else { study.full }
  legs(report.describe(plan, study.drawing), rows.rest(), covered)
}

// The remarks are wrapped here, so that it's known which row of the screen each length is in.
fn legs(remarks: [Remark], area: Area, covered: Area?) {
  list = area.beside_scroll_bar()
  rows = remarks.flat_map(remark => wrapped(remark.text, list.width)
    .map(text => Remark { ..remark, text }))
  (first, _) = ui.visible_items("legs")
  ui.scroll_list("legs", rows.size, takes_focus: false, i => {
    row = Area { ..list, row: list.row + i - first }
    whole_label(rows[i].text, tone_style(rows[i].tone), row, covered)
  })
}

pub fn preview(app: App, lines: [Text]) {
  ui.with_size((width, height) => {
    list = Area { column: 0, row: 0, width, height }.beside_scroll_bar()
    ui.scroll_list("sheet", lines.size, i => {
      whole_label(from_column(lines[i], app.preview_column), Style {}, list, none)
    })
  })
}

pub fn help_page() { ui.scroll("help", () => ui.text(help.page)) }
