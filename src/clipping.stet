// Keeps a length whole on the screen, or leaves it out. A part of one would read as a shorter
// length, or as one that was measured.
import extra/tui { Run }

// Blanks each number, with its ~ and its unit, unless all of its columns are shown.
pub fn without_cut_numbers(line: Str, is_shown: fn(Size) -> Bool) -> Text {
  var symbols = line.char_list(), first = 0
  while first < symbols.size {
    end = first + number_size(symbols[first..])
    for column in first..end {
      if not is_shown(column) { symbols[first..end].fill(' ') }
    }

    first = max(end, first + 1)
  }

  var kept = ""
  for symbol in symbols { kept.push_char(symbol) }
  kept
}

// How many of these belong to a number that starts at the first.
fn number_size(symbols: [Char]) -> Size {
  digits = symbols.find_where(symbol => symbol is not ('~' | '.' | '0'..='9')) else symbols.size
  if not symbols[..digits].any(symbol => symbol.is_digit()) { return 0 }
  if symbols.get(digits) == ' ' and symbols.get(digits + 1) == 'm' { digits + 2 } else { digits }
}

// The rows that a text wraps into. A number that's wider than a row is left out.
pub fn wrapped(text: Str, width: Size) -> List<Text> {
  words =
    text.split(' ').filter(word => word.size <= width or not word.bytes.any(c => c.is_digit()))
  rows = tui.wrap([Run { text: words.join(" ") }], width)
  if rows.is_empty() { return [""] }
  rows.map(row => Text(row.map(run => run.text[..]).join("").trim_end()))
}

expect without_cut_numbers("R1 ~28.5 m, 9 m", column => column != 3) == "R1        , 9 m"
expect wrapped("in all ~67.5 m", 4) == ["in", "all", "m"]
