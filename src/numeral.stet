// A whole number that the human typed, which may have any number of digits.
import ./cards { Number }

// One that's too large for an Int is only ever shown, so it's kept as text.
pub type Numeral = int(Int) | huge(Text)

// Reads digits, which may have a sign. Returns none for any other word.
pub fn Numeral.read(word: Str) -> Numeral? {
  number = word.parse_int() catch e {
    if e is :malformed { return none }

    // It's shown as an Int would be, with no plus sign or leading zeros.
    sign = if word.starts_with("-") { "-" } else { "" }
    return :huge("{sign}{word.trim_start_chars(ascii_set("+-0"))}")
  }

  :int(number)
}

// The Int that's nearest to it, which is all that the rules need to know.
pub fn Numeral.nearest_int(self) -> Int {
  // A huge number is never taken for a contestant.
  claim every number: Number { (result == number) == (self == :int(number)) }

  match self {
    :int(number) => number
    :huge(digits) => if digits.starts_with("-") { Int.min_value() } else { Int.max_value() }
  }
}

Numeral is Shown {
  fn text(self) -> Text {
    match self {
      :int(number) => "{number}"
      :huge(digits) => digits
    }
  }
}
