fn MixedNumber.signed(self) -> Text { "{@sign()}{@magnitude()}" }

test "the ideal keeps its fraction, in lowest terms" {
  expect ideal(3000, 3).magnitude() == "1,000"
  expect ideal(3001, 3).magnitude() == "1,000 1/3"
  expect ideal(2, 4).magnitude() == "1/2"
  expect ideal(0, 4).magnitude() == "0"
}

test "deviations on each side of the ideal" {
  expect [2, 3, 4, 5].map(population => deviation(population, 10, 3).signed())
    == ["-1 1/3", "-1/3", "+2/3", "+1 2/3"]
  expect [4, 5, 6].map(population => deviation(population, 10, 2).signed()) == ["-1", "0", "+1"]
}

test "numbers too large for a float stay exact" {
  most = Int.max_value()
  expect deviation(most, most, 2).signed() == "+4,611,686,018,427,387,903 1/2"
  expect deviation(0, most, 1).signed() == "-9,223,372,036,854,775,807"
  expect deviation_basis_points(most, most, 3) == 20_000
}

test "a percentage rounds the same way above and below the ideal" {
  expect deviation_basis_points(20_003, 40_000, 2) == 2
  expect deviation_basis_points(19_997, 40_000, 2) == -2
  expect deviation_basis_points(0, 0, 2) is none
}
