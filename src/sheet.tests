import ./app { App }
import ./grid
import ./lengths { Meters }
import ./samples { at, buttress, ladder, random_face, random_ledges }
import ./screens { press }
import ./topo { Topo }

test "the whole sheet" {
  expect lines(Study(buttress())) == [
    "                         60 m rope              50 m rope",
    "       ░    A6",
    "       ░═══×══════════   ┌P2 ~38 m  ┌R1 26 m    ┌P2 ~38 m  ┌R1 ~21 m",
    "      ░   ¦ •  │         │          │           │          │",
    "      ░   ¦ •  \\         │          │           │          │",
    "      ░  ¦   •  │        │          │           │          │",
    "     ░   ¦   •  \\        │          │           │          │",
    "     ░  ×A5   •  \\       │          │           │          ├R2 ~14 m",
    "     ░ ¦      •          │          │           │          │",
    "    ░ ¦        ◉A4       │          ├R2 ~27 m   │          │",
    "    ░×A3      :•         │          │           │          ├R3 ~22 m",
    "    ░ ▀▀▀▀▀  : ○S2       ├P1 ~43 m  │           ├P1 ~43 m  │",
    "    ░  ¦    :••          │          │           │          │",
    "   ░   ¦   :•            │          │           │          │",
    "   ░   A1 ••             │          │           │          │",
    "   ░  ═══◉═════          │          ├R3 22.5 m  │          ├R4 22.5 m",
    "  ░      │               │          │           │          │",
    "  ░      •               │          │           │          │",
    "  ░      │               │          │           │          │",
    " ░       •               │          │           │          │",
    " ░       │               │          │           │          │",
    "▒▒▒▒▒▒▒▒▒•▒▒▒▒▒▒▒▒▒▒▒▒▒  └          └           └          └",
    "",
    "│ crack   ═ ledge   ▀ roof   ░ edge of the face   • route   ○ stance",
    "× anchor   ◉ stance with an anchor   : rappel",
    "¦ rappel only on the shortened rope",
    "",
    "60 m rope                               50 m rope",
    "──────────────────────────────────────  ──────────────────────────────────────",
    "Up: pitches, at most 58 m               Up: pitches, at most 48 m",
    "P1  ground to S2      ~43 m             P1  ground to S2      ~43 m",
    "P2  S2 to A6          ~38 m             P2  S2 to A6          ~38 m",
    "    in all            ~81 m                 in all            ~81 m",
    "",
    "Down: rappels, at most 28 m             Down: rappels, at most 23 m",
    "R1  A6 to A4           26 m             R1  A6 to A5          ~21 m",
    "R2  A4 to A1          ~27 m             R2  A5 to A3          ~14 m",
    "R3  A1 to ground     22.5 m             R3  A3 to A1          ~22 m",
    "    in all          ~75.5 m             R4  A1 to ground     22.5 m",
    "                                            in all          ~79.5 m",
    "",
    "Measured",
    "  climb from ground to A1: 22.5 m",
    "  rappel from A6 to A4: 26 m",
    "",
    "~ marks an estimate from the sketch, with a row as 4 m or more.",
    "Each pitch, and each strand of a rappel, keeps 2 m of rope in reserve.",
    "Check it against the rock. It knows only what was drawn and measured.",
  ]
}

const readme: Str = embed "../README.md"

test "the README's keys give the README's sheet" {
  var app = App(Topo.blank())
  for keys in ["`Krsa`", "`m22` Enter", "`KLrsa`", "`Krsa m15.5` Enter", "`p` Enter"] {
    expect readme.contains("| {keys} |")
    _ = press(edit app, keys.replace("Enter", "\r").replace("`", "").replace(" ", ""))
  }

  expect app.prints_on_exit and readme.contains("```\n{lines(app.study).join("\n")}\n```")
}

test "a plan with no way down says so, and has no rappels" {
  page = lines(Study(ladder([14]))).join("\n")
  expect page.contains("no way down") and page.contains("A1 to ground, ~28 m")
  expect page.count("R1") == 2  // The full rope's, in the margin and in the list.
}

test "a traverse shares its row with the pitch before it" {
  var sketch = ladder([20])
  sketch.extend_route(at(50, 20))
  expect lines(Study(sketch)).any(line => line.contains("┌P1 ~40 m, P2 ~40 m"))
}

expect lines(Study(Topo.blank()))[0] == "Nothing has been drawn."

type Row = Int where 1 <= it <= 14

test "with nothing measured, every leg and total is labeled as an estimate" (rises: [Row; 4]) {
  rows = List.filled_by(4, i => grid.Coordinate(rises[..=i].sum()))
  var legs = 0
  for line in lines(Study(ladder(rows))) {
    words = line.words().list()
    for i in 1..words.size {
      is_rope = words.get(i + 1) is some("rope" | "of" | "or") or words.get(i - 2) == "most"
      if words[i].trim_chars(ascii_set(",.")) != "m" or is_rope { continue }
      expect words[i - 1].starts_with("~")
      legs += 1
    }
  }

  expect legs >= 5
}

fn written(meters: Meters, is_estimate: Bool) -> Text {
  tenths = if meters.units % 10 == 0 { "" } else { ".{meters.units % 10}" }
  "{if is_estimate { "~" } else { "" }}{meters.units / 10}{tenths} m"
}

// The part of the sheet that's under one plan's title, where the two stand side by side.
fn under_title(page: [Text], start: Size, is_second: Bool) -> List<Text> {
  page.map(line => {
    var part = ""
    for column, symbol in line.char_list() {
      if (column >= start) == is_second { part.push_char(symbol) }
    }

    Text(part.words().list().join(" "))
  })
}

test "on any face, each plan's legs and totals are under its own title, and labeled" (seed: Int) {
  study = Study(each(random_face(seed), random_ledges(seed)))
  page = lines(study)
  rule =
    page.find_where(line => line.starts_with("─".repeat(list_width))) else panic("there are plans")
  blank = page[1..].find("") else panic("the drawing ends")
  for (plan, is_second) in [(study.full, false), (study.shortened, true)] {
    title = report.rope_title(plan.ropes)
    listed = under_title(page[rule - 1..], page[rule].char_count() - list_width, is_second)
    beside = under_title(
      page[..=blank],
      page[0].size - report.rope_title(study.shortened.ropes).size,
      is_second,
    )
    expect listed[0] == title and beside[0] == title
    for i, remark in report.describe(plan, study.drawing) {
      expect listed[2 + i] == remark.text.words().list().join(" ")
    }

    walks = plan.descent.legs().filter(leg => leg.is_walk())
    expect listed.has("W is a walk along a ledge.") == not walks.is_empty()
    for (letter, legs) in [
      ("P", plan.pitches.legs()),
      ("R", plan.descent.rappels()),
      ("W", walks),
    ] {
      expect listed.count(line => line.starts_with(letter) and not line.starts_with("W is"))
        == legs.size
      for i, leg in legs {
        (tag, length) = ("{letter}{i + 1}", written(leg.length.meters, leg.length.is_estimate))
        (from, to) = (study.drawing.name_of(leg.from), study.drawing.name_of(leg.to))
        expect listed.has("{tag} {from} to {to} {length}")
        expect beside.any(line => line.contains("{tag} {length}"))
      }

      total = written(legs.sum(leg => leg.length.meters), legs.any(leg => leg.length.is_estimate))
      what = if letter == "R" and not walks.is_empty() { "rappels in all" } else { "in all" }
      if legs.size > 1 and letter != "W" { expect listed.has("{what} {total}") }
    }
  }
}
