// Lengths of rock and rope, and whether they were measured.

pub type Meters = Decimal(1)

// `Meters` counts in tenths of a meter, and estimates are worked out in millimeters.
const millimeters_per_tenth = 100
pub const micrometers_per_millimeter = 1000
pub const micrometers_per_tenth = millimeters_per_tenth * micrometers_per_millimeter

// This catches a slip of the finger, and is longer than any rope or wall.
pub const max_entered: Meters = 10_000

// What a user may enter, where 0 makes sense and where it doesn't.
pub type Allowance = Meters where 0 <= it <= max_entered
pub type Distance = Meters where 0 < it <= max_entered

// The number and its source stay together, so that it can't be shown without its label.
pub type Length {
  pub readonly meters: Meters,
  pub readonly is_estimate: Bool,
  // Whether it's a rappel's, and was taken from a measured climb.
  pub readonly is_borrowed: Bool = false,
}

pub fn Length.measured(meters: Meters) -> Length { Length { meters, is_estimate: false } }

// A sketch isn't good to a tenth of a meter, and an estimate that's too long does less harm than
// one that's too short, so this rounds up to a whole meter.
pub fn Length.estimated(millimeters: Int) -> Length {
  claim result.is_estimate and result.meters.units * 100 >= millimeters

  Length { meters: Meters.units(millimeters.ceil_div(1000) * 10), is_estimate: true }
}

pub fn Length.borrowed(self) -> Length { Length { ..self, is_borrowed: true } }

pub fn Length.plus(self, other: Length) -> Length {
  claim result.is_estimate == (@is_estimate or other.is_estimate)

  Length { meters: @meters + other.meters, is_estimate: @is_estimate or other.is_estimate }
}

// To a whole meter.
pub fn Length.rounded_up(self) -> Length {
  Length { ..self, meters: Meters.units(@meters.units.ceil_div(10) * 10) }
}

pub fn Length.label(self) -> Text {
  claim if @is_estimate { result.starts_with("~") }

  if @is_estimate { "~" + with_unit(@meters) } else { with_unit(@meters) }
}

pub fn to_millimeters(meters: Meters) -> Int { meters.units * millimeters_per_tenth }

// Adding up the shares of a length leaves a few micrometers of noise. This rounds up to a
// millimeter without them, since they could make an estimate a whole meter longer.
pub fn from_micrometers(micrometers: Int) -> Int {
  (micrometers - 10).ceil_div(micrometers_per_millimeter)
}

// The same for a length in millimeters.
pub fn whole_millimeters(exact: F64) -> Int {
  from_micrometers(rounded(F64(micrometers_per_millimeter) * exact))
}

pub fn rounded(length: F64) -> Int {
  length.round().to_int() else panic("the grid and its lengths are bounded")
}

pub fn number(meters: Meters) -> Text { meters.text().without_trailing_zeros() }

pub fn with_unit(meters: Meters) -> Text { "{number(meters)} m" }

// Reads "27.5" or "27.5 m".
pub fn parse_allowance(text: Str) -> Allowance? {
  Allowance.of(try Meters.read(text.trim().trim_suffix("m").trim()))
}

pub fn parse_distance(text: Str) -> Distance? { Distance.of(try parse_allowance(text)) }
