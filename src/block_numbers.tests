fn number(text: Str) -> BlockNumber { parse(text) else panic("it's digits alone") }

test "a number is digits alone" {
  expect parse(each("", "-1", "+1", "1.0", "1,000", "10A", "1 0", "\u{661}")) is none
}

test "numbers compare by value, however long they are" (a: u64, b: u64) {
  (zeros, tail) = (each("", "000"), each("", "0".repeat(30)))
  (first, second) = (number("{zeros}{a}{tail}"), number("{b}{tail}"))
  expect (first < second, first == second) == (a < b, a == b)
}
