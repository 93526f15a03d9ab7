test "a doubled rope reaches half its length, less the reserve" {
  expect usual_gear.full().rappel_reach() == 28
  expect usual_gear.shortened().rappel_reach() == 23
  expect Ropes { main: 60.5, second: none, reserve: 0 }.rappel_reach() == 30.2
}

test "two ropes reach as far as the shorter, unless doubling the longer is better" {
  expect Ropes { main: 60, second: 50, reserve: 2 }.rappel_reach() == 48
  expect Ropes { main: 20, second: 70, reserve: 2 }.rappel_reach() == 33
  expect Gear { ..usual_gear, second_rope: 50 }.shortened().rappel_reach() == 38
}

test "a pitch may use all of the main rope but the reserve" {
  expect Ropes { main: 50, second: 70, reserve: 2 }.lead_reach() == 48
}

test "a cut that takes the whole rope leaves no reach" {
  ropes = Gear { ..usual_gear, cut: 70 }.shortened()
  expect ropes.rappel_reach() <= 0 and ropes.lead_reach() <= 0
}
