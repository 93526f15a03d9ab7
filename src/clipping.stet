// Keeps a length whole on the screen, or leaves it out. A part of one would read as a shorter
// length, or as one that was measured.
import extra/tui { Run }

// The columns of a number, with its ~ and its point. `unit_end` is past the " m", if one follows.
data Number { first: Size, end: Size, unit_end: Size }

fn numbers_among(symbols: [Char]) -> List<Number> {
  var found = List<Number>(), first: Size = 0
  while first < symbols.size {
    rest = symbols[first..]
    size = rest.find_where(symbol => symbol is not ('~' | '.' | '0'..='9')) else rest.size
    if rest[..size].any(symbol => symbol.is_digit()) {
      unit = if rest.get(size) == ' ' and rest.get(size + 1) == 'm' { " m".size } else { 0 }
      found.push(Number { first, end: first + size, unit_end: first + size + unit })
    }

    first += max(size, 1)
  }

  found
}

// Blanks each number, with its unit, unless all of their columns are shown.
pub fn without_cut_numbers(line: Str, is_shown: fn(Size) -> Bool) -> Text {
  var symbols = line.char_list()
  for number in numbers_among(symbols) {
    for column in number.first..number.unit_end {
      if not is_shown(column) { symbols[number.first..number.unit_end].fill(' ') }
    }
  }

  text_of(symbols)
}

// What's left of a line from this column on. A number that the edge cuts is blanked, and its unit
// scrolls off like any other word.
pub fn from_column(line: Str, edge: Size) -> Text {
  var symbols = line.char_list()
  for number in numbers_among(symbols) {
    if number.first < edge { symbols[number.first..number.end].fill(' ') }
  }

  text_of(symbols[min(edge, symbols.size)..])
}

fn text_of(symbols: [Char]) -> Text {
  var text = ""
  for symbol in symbols { text.push_char(symbol) }
  text
}

// The rows that a text wraps into. A number that's wider than a row is left out.
pub fn wrapped(text: Str, width: Size) -> List<Text> {
  words =
    text.split(' ').filter(word => word.size <= width or numbers_among(word.char_list()).is_empty())
  rows = tui.wrap([Run { text: words.join(" ") }], width)
  if rows.is_empty() { return [""] }
  rows.map(row => Text(row.map(run => run.text[..]).join("").trim_end()))
}

expect without_cut_numbers("R1 ~28.5 m, 9 m", column => column != 3) == "R1        , 9 m"
expect wrapped("in all ~67.5 m", 4) == ["in", "all", "m"]
