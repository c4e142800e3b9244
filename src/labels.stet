// Reads the label of a district or a voting district.
import ./words { Word }

// A label is a number such as 7, 07 or 12A, a capital letter, or a Roman numeral.
pub fn label_of(word: Word) -> Text? {
  label = word.key().upper_ascii()
  if label[0].is_digit() {
    var start = 0
    while label[start] == '0' and label.get(start + 1) is some(next) and next.is_digit() {
      start += 1
    }

    return label[start..]
  }

  spelling = word.spelling()
  is_capital = spelling.size == 1 and spelling[0] is 'A'..='Z'
  if is_capital or spelling.bytes.all(byte => "IVXL".has(byte)) { label } else { none }
}
