import ./lengths { Distance, number }
import ./ropes { Gear }
import ./samples { ladder }
import ./screens { clear_field, escape, press }

test "a measured climb loses its label, and gets it back when it's forgotten" {
  var app = App(ladder([7, 14]))
  expect press(edit app, "]").contains("~14 m up. The climb from ground to A1 is ~14 m.")
  expect press(edit app, "m").contains("The climb from ground to A1")
  expect press(edit app, "12.5\r").contains("The climb from ground to A1 is 12.5 m.")
  expect press(edit app, "m").contains("This replaces 12.5 m, from ground to A1.")
  expect press(edit app, "\x04").contains("The climb from ground to A1 is ~14 m.")
}

test "a length that can't be read changes nothing, and stays to be corrected" {
  var app = App(ladder([7]))
  expect press(edit app, "m" + each("", "0", "q", "1,5") + "\r").contains("Enter meters from")
  expect app.mode is :measuring(_, _, _) and app.past.is_empty()
  _ = press(edit app, escape)
  expect app.mode is :roaming and app.past.is_empty()
}

test "the plans are made for the ropes in the form" {
  var app = App(ladder([20]))
  expect press(edit app, "").contains("60 m rope: 1 up, no way down")
  screen = press(edit app, "g" + clear_field + "70\t50\t\t" + clear_field + "15\r")
  expect screen.contains("70 + 50 m ropes: 1 up, 1 down") and screen.contains("55 + 35 m ropes")
}

test "each length in the form goes where its title says" (gear: Gear, scale: Distance) {
  var app = App(ladder([20]))
  fields: List<(Text, Text)> = [
    ("Rope", number(gear.rope)),
    ("Second rope, if any", if gear.second_rope is some(meters) { number(meters) } else { "" }),
    ("Reserve", number(gear.reserve)),
    ("Lost from a shortened rope", number(gear.cut)),
    ("Height of one row", number(scale)),
  ]
  screen = press(edit app, "g" + fields.map(field => clear_field + field.1).join("\t"))
  for (title, typed) in fields { expect screen.contains("│ {title.pad_end(29)}{typed} ") }
  _ = press(edit app, "\r")
  expect app.study.sketch.gear == gear and app.study.sketch.scale == scale
}

test "a form with a mistake stays open, and Esc discards it" {
  var app = App(ladder([20]))
  expect press(edit app, "g5\tx\r").contains("The second rope has to be")
  expect press(edit app, escape).contains("60 m rope") and app.past.is_empty()
  expect not press(edit app, "g").contains("605")
}
