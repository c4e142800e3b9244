import ./catalog { Unit }
import ./words

fn names_in(prose: Str, names: [Text], batch_bytes: Int = default_batch_bytes) -> List<Text> {
  var catalog = Catalog.new()
  for name in names { _ = catalog.add(Unit { name, population: 1 }) }
  find(catalog, words.split(prose), batch_bytes).map(found => {
    :unit(unit) = found.place else panic("there are no tracts")
    catalog.units.at(unit).name
  })
}

test "the longest name wins" {
  names: List<Text> = ["Tract 12", "Tract 12.01", "Tract 12 Block 1", "Block 1"]
  expect names_in("Tract 12.01 and Tract 12.", names) == ["Tract 12.01", "Tract 12"]
  expect names_in("Block 1 TRACT 12\n  Block 1", names) == ["Block 1", "Tract 12 Block 1"]
}

test "a longer name wins even if it starts later, and the earlier wins a tie" {
  expect names_in("Tract 5 Block 1 of Tract 7", [
    "Tract 5", "Tract 5 Block 1", "Block 1 of Tract 7",
  ]) == ["Tract 5", "Block 1 of Tract 7"]
  expect names_in("a b c", ["b c", "a b"]) == ["a b"]
}

test "a name's length is in characters, not bytes" {
  expect names_in("ññ x abc", ["ññ x", "x abc"]) == ["x abc"]
}

test "a name isn't found inside another word or number" {
  prose = each("Tract 123", "Tract 12.02", "Tract 12A", "Tract 12-14", "subtract 12", "")
  expect names_in(prose, ["Tract 12"]).is_empty()
}

table Token | text: Str {
  short     | "a"
  long      | "aa"
  number    | "1.1"
}

type Phrase = List<Token> where 1 <= it.size <= 3
type BatchBytes = Int where 1 <= it <= 40

fn spelled(tokens: [Token]) -> Text { tokens.map(token => token.text).join(" ") }

// Tries every name at every place, from the longest down, and crosses out the words of each match.
fn slow_names_in(text: [Token], names: [Phrase]) -> List<Text> {
  var left: List<Token?> = text.map(token => some(token)), found = List<(Int, Text)>()
  for length in reverse 1..10 {
    for start in 0..text.size {
      for name in names {
        if name.sum(token => token.text.size) != length { continue }
        if not left[start..].first_items(name.size) == name.map(token => some(token)) { continue }
        for at in start..start + name.size { left[at] = none }
        found.push((start, spelled(name)))
      }
    }
  }

  found.sorted().map(((_, name)) => name)
}

test "matches a slow search, whatever the batch size" (
  text: List<Token>,
  phrases: List<Phrase>,
  batch_bytes: BatchBytes,
) {
  names = Set.of(phrases.map(name => spelled(name))).keys()
  expect names_in(spelled(text), names, batch_bytes) == slow_names_in(text, phrases)
}
