// topo FILE [--print]
//
// An editor for climbing topos, which plans the pitches and the rappels. FILE is saved as it
// changes.
import cli
import file_changes
import io
import screen_io { ScreenIo }
import terminal
import extra/term_ui as ui
import ./app { App }
import ./sheet
import ./storage { TopoFile, Unreadable }
import ./study { Study }
import ./view

// No file is written or removed, except by the save that checks whose contents it replaces.
claim never uses files except [io.read, io.sync_parent, file_changes.snapshot, TopoFile.save]

// Sketches a rock face, and plans the ways up and down it.
data Options {
  file: cli.File,  // the topo, which is created if it's missing
  print: Bool,     // print the drawing and both plans, without opening the editor
}

Options is cli.Cli { file as "FILE" }

// How long the program has to finish after a signal such as SIGTERM.
const time_to_stop = 5s
const save_interval = 250ms

type Failure { message: LogLine }

type State { app: App, file: TopoFile }

// Editing goes on after a failure, with a warning, and the save is tried again.
fn autosave(edit state: State) {
  if state.file.needs_saving(state.app.study.sketch) and ui.every("save", save_interval) {
    state.app.save_failure = none
    state.file.save(state.app.study.sketch) catch e { state.app.save_failure = "{e}" }
  }
}

// Takes over the terminal, runs the view until it ends, and then puts the terminal back.
fn run_on_screen(edit state: State) -> ui.Ending {
  // Keys are single, so Esc and a quick letter aren't Alt and that letter.
  options = ui.Options { uses_mouse: false, uses_alt: false }
  (ending, received) = terminal.full_screen(time_to_stop, screen => with ScreenIo = screen.io() {
    ui.run(edit state, options, (edit draft, edit provider) => with ui.View = edit provider {
      view.show(edit draft.app)
      autosave(edit draft)
    })
  })

  // If a signal stopped the program, it exits by that signal once main has returned.
  if received is some(signal) { Signals.exit_with_signal(signal) }
  ending
}

fn print_sheet(study: Study) {
  for line in sheet.lines(study) { Console.print(line) }
}

fn save_or_print(edit state: State) {
  claim if succeeds { TopoFile.save returned _ } else { Console.print called }

  state.file.save(state.app.study.sketch) catch e {
    Console.print(storage.to_json(state.app.study.sketch).trim_end())
    fail Failure { message: "can't save the topo, so it's printed above to be kept by hand: {e}" }
  }
}

fn edit_topo(path: Path) -> u8 {
  // However the editor ends, the topo is saved, or else printed.
  claim after run_on_screen(_) returned _ { save_or_print called }
  claim after run_on_screen(_) failed _ { save_or_print called }

  (file, sketch) = storage.open(path)
  var state = State { app: App(sketch), file }
  ending = run_on_screen(edit state) catch e {
    save_or_print(edit state)
    fail Failure { message: "can't use the terminal: {e}" }
  }

  if state.app.prints_on_exit { print_sheet(state.app.study) }
  save_or_print(edit state)
  match ending {
    :quit => 0
    :interrupted => 130  // as a shell reports Ctrl-C
  }
}

fn run(options: Options) -> u8 {
  if not options.print { return edit_topo(options.file.path()) }
  print_sheet(Study(storage.from_json(io.read(options.file.path()))))
  0
}

fn main() -> u8 {
  options = cli.read<Options>("topo") catch e { return cli.report(e) }
  run(options) catch e {
    match e {
      Failure(failure) => io.report(1, "topo: {failure.message}")
      Unreadable(file) => io.report(1, "topo: that file doesn't hold a valid topo: {file.reason}")
      io.Error(error) => io.report(1, "topo: {error}")
    }
  }
}
