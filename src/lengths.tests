test "an estimate is rounded up and labeled, and a measurement is left as it is" {
  expect Length.estimated(27_001).label() == "~28 m"
  expect Length.estimated(30_000).label() == "~30 m"
  expect Length.measured(27.5).label() == "27.5 m"
  expect Length.measured(100).label() == "100 m"
}

test "a sum with an estimate in it is an estimate" {
  expect Length.measured(27.5).plus(Length.estimated(2000)).label() == "~29.5 m"
  expect Length.measured(27.5).plus(Length.measured(2.5)).label() == "30 m"
}

test "rounding up leaves a whole meter as it is, and an estimate an estimate" {
  expect Length.measured(each(32.1, 32.9, 33)).rounded_up().label() == "33 m"
  expect Length.estimated(30_000).plus(Length.measured(0.1)).rounded_up().label() == "~31 m"
}

test "lengths are read in meters, to a tenth" {
  expect parse_distance(each("27.5", " 27.5 m ", "27.5m")) == 27.5
  expect parse_distance(each("", "0", "-3", "27.55", "10000.1", "30 ft", "1e99")) is none
  expect parse_allowance("0") == 0
}
