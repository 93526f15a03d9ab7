import ./screens { render }
import ./storage
import ./topo { Topo }

// Several keys each, so that a short list of them gets somewhere.
table Action  | keys: Str {
  climb       | "Krsa"
  wander      | "KLr"
  veer        | "\x1b[A\x1b[Dr"
  traverse    | "Hrs"
  side_anchor | "\x1b[C\x1b[Ca"
  down        | "J"
  back        | "["
  forward     | "]"
  start       | "JJJJr"
  bend        | "\x1b[Db"
  stance      | "s"
  erase       | "x"
  crack       | "cKL\r\r"
  ledge       | "lLL\r\r"
  ramp        | "lHHJ\r\r"
  short_climb | "m0.1\r\x1b"
  long_climb  | "m10000\r\x1b"
  rappel      | "d[\r27.9\r\x1b"
  second_rope | "g\t\x1545\r"
  undo        | "u"
  redo        | "U"
  other_plan  | "\t"
  preview     | "p\x1b[C\x1b"
}

test "whatever is typed, the topo can be read back, and undone to the start" (
  actions: List<Action>,
  columns: u8,
  rows: u8,
) {
  var app = App(Topo.blank()), session = ui.Session.new((columns % 100, rows % 30))
  for action in actions.first_items(25) {
    session.send_keys(action.keys, uses_alt: false)
    _ = render(edit session, edit app)
    expect storage.from_json(storage.to_json(app.study.sketch)) == app.study.sketch
  }

  while not app.past.is_empty() { app.undo() }
  expect app.study.sketch == Topo.blank()
}
