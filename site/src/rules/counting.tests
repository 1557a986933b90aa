fn labels(numerals: Numerals, numbers: [Int]) -> Text {
  numbers.map(number => Counting { numerals }.label(number)).join(" ")
}

expect labels(:digits, [-1, 0, 12]) == "-1 0 12"

expect labels(:small_letters, [-1, 0, 1, 2, 26, 27, 52, 53, 702, 703])
  == "-1 0 a b z aa az ba zz aaa"

expect labels(:capital_letters, [0, 3, 28]) == "0 C AB"

expect labels(:small_roman, [0, 1, 4, 9, 14, 49, 1994, 3999, 4000])
  == "0 i iv ix xiv xlix mcmxciv mmmcmxcix 4000"

expect labels(:capital_roman, [-2, 8, 448, 1666]) == "-2 VIII CDXLVIII MDCLXVI"

test "no two items of a list have the same label" {
  for numerals in Numerals.all {
    expect Set.of(List.filled_by(4100, at => Counting { numerals }.label(at - 5))).size == 4100
  }
}
