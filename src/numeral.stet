// A whole number that the human typed, which may have any number of digits.

// One that's too large for an Int is only ever shown, so it's kept as text.
pub type Numeral = int(Int) | huge(Text)

// Reads digits, which may have a sign. Returns none for any other word.
pub fn Numeral.read(word: Str) -> Numeral? {
  number = word.parse_int() catch e {
    if e is :malformed { return none }

    // It's shown as an Int would be, with no plus sign or leading zeros.
    sign = if word.starts_with("-") { "-" } else { "" }
    return :huge("{sign}{word.trim_start_chars(ascii_set("+-0"))}")
  }

  :int(number)
}

Numeral is Shown {
  fn text(self) -> Text {
    match self {
      :int(number) => "{number}"
      :huge(digits) => digits
    }
  }
}
