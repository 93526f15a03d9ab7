// These tests run the real main on a simulated machine, so waiting takes no time.
import sockets { FakeSignals }
import system { FakeDisk, FakeEnv, FakeLog, FakeStdin, FakeStdout }
import tasks
import unix { FakeTerminal }
import extra/tui
import server/scenarios {
  HostProcess, becomes_true, main_host, read_file, run_command, start_command, write_file,
}
import ./samples { at, buttress }
import ./topo { Topo }

const up = "\x1b[A"

fn on_machine(scene: fn()) { scenarios.run(main, autostart: false, scene) }

fn screen(editor: HostProcess) -> Text {
  var pane = tui.Pane.new(80, 24, 0)
  _ = pane.push(editor.terminal_output().bytes)
  pane.frame(0).text()
}

// Types the keys, and waits for the screen to show the text.
fn press(editor: HostProcess, keys: Str, expected: Str) {
  editor.type_text(keys)
  expect becomes_true(2s, () => screen(editor).contains(expected))
}

fn start_editor() -> HostProcess {
  editor = start_command("wall.topo", has_terminal: true)
  press(editor, "", "Topo")
  editor
}

fn saved() -> Topo {
  storage.from_json(read_file("wall.topo") else panic("it wasn't saved"))
}

test "a topo is saved however the editor ends, and opens again" with scenarios {
  on_machine(() => {
    editor = start_editor()
    press(editor, up + "ra", "1 up, 1 down")
    match each("q", "Ctrl-C", "SIGTERM", "hangup", "no more input", "SIGKILL", "power cut") {
      "q" => {
        editor.type_text("q")
        expect editor.wait_for_exit(5s) == 0
      }
      "Ctrl-C" => {
        editor.type_text("\x03")
        expect editor.wait_for_exit(5s) == 130
      }
      "SIGTERM" => {
        editor.signal(:term)
        _ = editor.wait_for_exit(5s)
      }
      "hangup" => {
        editor.signal(:hup)
        _ = editor.wait_for_exit(5s)
      }
      "no more input" => {
        editor.close_input()
        _ = editor.wait_for_exit(5s)
      }
      "power cut" => {
        _ = tasks.sleep(300ms)
        main_host().power_loss()
      }
      else => {
        _ = tasks.sleep(1s)
        editor.signal(:kill)
      }
    }

    expect saved().anchors.keys() == [at(20, 1)]
    press(start_editor(), "", "1 up, 1 down")
  })
}

test "looking without drawing makes no file" with scenarios {
  on_machine(() => {
    editor = start_editor()
    editor.type_text(up + "q")
    expect editor.wait_for_exit(5s) == 0 and read_file("wall.topo") is none
  })
}

test "of two editors at once, one saves, and the other warns and prints its work" with scenarios {
  on_machine(() => {
    editors = [start_editor(), start_editor()]
    editors[0].type_text(up + "a")
    editors[1].type_text(up + up + "a")
    _ = tasks.sleep(2s)
    winner = saved().anchors.keys()[0].row - 1
    loser = editors[1 - winner]
    expect screen(loser).contains("Not saved") and not screen(editors[winner]).contains("Not saved")

    loser.type_text("q")
    expect loser.wait_for_exit(5s) == 1
    expect loser.terminal_output().contains(`"anchors":[{"column":20,"row":` + "{2 - winner}")
    expect saved().anchors.keys()[0].row == winner + 1
  })
}

test "a topo that someone else has written over is printed, though nothing is left to save"
    with scenarios {
  on_machine(() => {
    editor = start_editor()
    press(editor, up + "ra", "1 up, 1 down")
    _ = tasks.sleep(1s)
    drawn = saved()
    write_file("wall.topo", storage.to_json(buttress()))
    if each(true, false) {
      press(editor, "s", "Not saved")
      press(editor, "u", "×A1")
    }

    editor.type_text("q")
    expect editor.wait_for_exit(5s) == 1
    expect editor.terminal_output().contains(storage.to_json(drawn).trim_end())
    expect saved() == buttress()
  })
}

test "a full disk is shown until there's room again" with scenarios {
  on_machine(() => {
    editor = start_editor()
    main_host().edit_disk(disk => disk.free_bytes = 0)
    press(editor, up + "a", "Not saved")
    main_host().edit_disk(disk => disk.free_bytes = 1_000_000)
    expect becomes_true(2s, () => not screen(editor).contains("Not saved"))
    expect saved().anchors.size == 1
  })
}

test "a failing save is shown on the other pages too" with scenarios {
  on_machine(() => {
    editor = start_editor()
    main_host().edit_disk(disk => disk.free_bytes = 0)
    (key, page) = each(("p", "Enter print and quit"), ("?", "Drawing the rock"))
    press(editor, up + "a" + key, page)
    press(editor, "", "Not saved")
  })
}

test "a file that isn't a topo is left alone" with scenarios {
  on_machine(() => {
    write_file("wall.topo", "shopping list")
    result = run_command("wall.topo")
    expect result.exit_code == 1 and result.stderr.contains("doesn't hold a valid topo")
    expect read_file("wall.topo") == "shopping list"
  })
}

test "it says so if there's no terminal" with scenarios {
  on_machine(() => {
    result = run_command("wall.topo")
    expect result.exit_code == 1 and result.stderr.contains("can't use the terminal")
  })
}

test "the terminal is put back after q, and after SIGTERM"
    with Env = FakeEnv { vars: Map(), arguments: ["wall.topo"] },
      Fs, Disk, FileInfo, FileControl = FakeDisk.new(),
      Log = FakeLog.new(),
      Signals = FakeSignals.new(),
      Stdin = FakeStdin { input: [], stays_open: true },
      Stdout, Console = FakeStdout.new(),
      Terminal = FakeTerminal.new() {
  run_as_written()  // If the key or the signal were lost, the program would rightly keep running.
  is_signaled = each(false, true)
  if is_signaled { Signals.after(1s, :term) } else { Stdin.after(1s, "q") }
  code = main()
  expect Terminal.mode is :normal and Stdout.out.contains("Topo")
  expect if is_signaled { Signals.exit_signal == :term } else { code == 0 }
}

test "--print prints the sheet, and needs no terminal" with scenarios {
  on_machine(() => {
    missing = run_command("wall.topo --print")
    expect missing.exit_code == 1 and missing.stderr.contains("no such file")

    write_file("wall.topo", storage.to_json(buttress()))
    result = run_command("wall.topo --print")
    expect result.exit_code == 0
    expect result.stdout.lines() == sheet.lines(Study(buttress())).map(line => line[..])
  })
}

test "p and Enter leave the sheet on the terminal" with scenarios {
  on_machine(() => {
    editor = start_editor()
    press(editor, up + "rap", "Enter print and quit")
    editor.type_text("\r")
    expect editor.wait_for_exit(5s) == 0
    expect screen(editor).contains("R1  A1 to ground") and not screen(editor).contains("Esc back")
  })
}
