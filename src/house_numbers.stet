// A house's number, such as 12 or 12A.
import ./ranges { Number }

pub const max_letter = 18_278  // ZZZ

// 0 is no letter, 1 is A, 26 is Z and 27 is AA.
pub type Letter = Int where 0 <= it <= max_letter

pub data HouseNumber { number: Number, letter: Letter = 0 }
pub HouseNumber is Ordered

pub fn HouseNumber.text(self) -> Text {
  var letters = "", rest: Int = @letter
  while rest > 0 {
    letters = "{Char(u8('A' + (rest - 1) % 26))}{letters}"
    rest = (rest - 1) / 26
  }

  "{@number}{letters}"
}

// Accepts letters in either case.
pub fn parse(text: Str) -> HouseNumber? {
  digits = text.bytes.find_where(byte => not byte.is_digit()) else text.size
  var letter: Letter = 0
  for byte in text.bytes[digits..].upper_ascii() {
    if byte is not 'A'..='Z' { return none }
    letter = try Letter.of(26 * letter + Int(byte - 'A') + 1)
  }

  HouseNumber { number: try Number.of(try text.bytes[..digits].parse_digits(10)), letter }
}

expect HouseNumber { number: 12, letter: 27 }.text() == "12AA"
expect parse("7z") == HouseNumber { number: 7, letter: 26 }
expect parse("7ZZZ") == HouseNumber { number: 7, letter: max_letter }
expect parse(each("", "A", "0", "-1", "1000000", "7AAAA", "7A1", "7é")) is none

test "a number reads back as it was written" (number: HouseNumber) {
  expect parse(number.text()) == number
}
