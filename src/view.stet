// Puts the screen together for the editor's mode, from its panels, its dialog and its keys.
import extra/term_ui as ui
import extra/tui { Style }
import ./app { App }
import ./clipping { wrapped }
import ./dialogs
import ./keys
import ./layout { Area, Stack }
import ./panels

// This runs again after every key or timer, so change the state only inside a handler, such as
// `if ui.is_pressed(…)`.
pub fn show(edit app: App) {
  ui.intercept_keys(_ => {
    app.notice.clear()
    false
  })

  ui.with_size((columns, rows) => {
    screen = Area { column: 0, row: 0, width: columns, height: rows }
    covered = dialogs.dialog(edit app, screen)
    var stack = Stack(screen)
    if app.save_failure is some(reason) {
      for line in wrapped("Not saved: {reason}", columns) {
        stack.add(() => ui.label(line, style: Style { color: :red, reverse: true }))
      }
    }

    if app.mode is not (:previewing(_) | :reading_help) {
      panels.editor(app, stack.rest(), covered)
    }

    mode = copy app.mode
    match mode {
      :roaming => keys.roaming_keys(edit app)
      :drawing(rock, from) => keys.drawing_keys(edit app, rock, from)
      :aiming(from) => keys.aiming_keys(edit app, from)
      :measuring(_, _, _) | :choosing_gear => keys.hints("", "")
      :reading_help => {
        panels.help_page()
        keys.help_keys(edit app)
      }
      :previewing(lines) => {
        panels.preview(app, lines)
        keys.preview_keys(edit app)
      }
    }
  })
}
