// Words that a finding quotes, and the line that they start on.
import ./words { Word }

pub data Quote { text: Text, line: Size }

pub fn quote(text: [Word]) -> Quote {
  spaced = text.map(word => word.spelling()).join(" ")
  Quote {
    text: spaced.replace(" - ", "-").replace(" .", ".").replace("# ", "#"),
    line: text[0].line,
  }
}
