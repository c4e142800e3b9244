// A block's number, which may be of any length, and is compared by value.

// How many digits it has, and those digits, without leading zeros. These sort as their values do.
pub type BlockNumber = (Size, Text)

// Returns none unless the text is digits alone.
pub fn parse(text: Str) -> BlockNumber? {
  if text.is_empty() or not text.bytes.all(byte => byte.is_digit()) { return none }
  digits = text[text.bytes.skip(0, "0")..]
  (digits.size, digits)
}
