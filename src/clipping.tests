test "scrolling sideways never parts an estimate from its label" {
  expect from_column("R1 ~28.5 m", 3) == "~28.5 m"
  expect from_column("R1 ~28.5 m  R2 9 m", each(4..9)).trim() == "m  R2 9 m"
}
