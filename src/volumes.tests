test "numbers are read exactly" {
  expect to_litres("1200", :litres) == 1200
  expect to_litres("1,200", :litres) == 1200
  expect to_litres("0", :litres) == 0
  expect to_litres("12.5", :cubic_metres) == 12_500
  expect to_litres("0.001", :cubic_metres) == 1
  expect to_litres("1,200.25", :cubic_metres) == 1_200_250
}

test "a number in any other form is refused" {
  number = each("", ".5", "5.", "12,5", "0,500", "1200,000", "1.2.3", "1.200,5", "-5", "+5", "5-6")
  expect to_litres(number, each(Unit.all)) is none
}

test "a leading zero is refused" { expect to_litres("0800", :litres) is none }

test "a part of a litre is refused" {
  expect to_litres("1.0005", :cubic_metres) is none

  // Whoever wrote this may have meant a thousand.
  expect to_litres("1.000", :litres) is none
}

test "a number that is too large is refused" {
  expect to_litres("9223372036854775807", :litres) == Int.max_value()
  expect to_litres("9223372036854775808", :litres) is none
  expect to_litres("9223372036854776", :cubic_metres) is none
}

test "any volume reads back from either unit" (litres: Litres) {
  expect to_litres(grouped(litres), :litres) == litres
  expect to_litres("{litres / 1000}.{(litres % 1000).zero_pad(3)}", :cubic_metres) == litres
}

test "a total beyond the range of an Int is still written in full" {
  expect grouped(i128(Int.max_value()) * 1000 + 7) == "9,223,372,036,854,775,807,007"
  expect grouped(i128(Int.max_value()) * -1000 - 7) == "-9,223,372,036,854,775,807,007"
}
