// Recognizes "the remainder of" a tract, and works out which of the tract's blocks are left over.
import idmap { Id }
import ./catalog { Catalog, Tract, Unit }
import ./passages { Passage }
import ./selection { Naming, Quote }
import ./words { Word, is_one_of }

// `name` has the catalog's spelling of the tract, and the line that the bill names it on.
pub data Remainder { tract: Id<Tract>, name: Quote }

const remainder_words: List<Text> = ["remainder", "balance", "rest"]

// If the text ends with words such as "rest of" or "remainder of Census", returns where they start.
// The words before `free_from` are already part of something else.
pub fn opening(text: [Word], free_from: Size) -> Size? {
  start = text.size - if is_one_of(text, text.size - 1, ["census"]) { 3 } else { 2 }
  if start < free_from or not is_one_of(text, start, remainder_words) { return none }
  if is_one_of(text, start + 1, ["of"]) { start } else { none }
}

// Gives each remainder its leftover blocks. The descriptions start at the word `body_start`.
pub fn fill(catalog: Catalog, edit found: [Passage], body_start: Size) {
  if found.all(passage => passage.remainder is none) { return }

  // No remainder takes from another, so two districts that ask for the same one both claim it.
  given = given_units(found, body_start)
  for edit passage in found {
    if passage.remainder is some(remainder) {
      passage.namings = leftovers(catalog.tracts.at(remainder.tract), remainder.name.line, given)
    }
  }
}

fn given_units(found: [Passage], body_start: Size) -> Set<Id<Unit>> {
  var given = Set<Id<Unit>>()
  for passage in found {
    if passage.start >= body_start and passage.remainder is none {
      given.extend(passage.namings.map(naming => naming.unit))
    }
  }

  given
}

fn leftovers(tract: Tract, line: Size, given: Set<Id<Unit>>) -> List<Naming> {
  selection.namings(tract, line, none, []).filter(naming => not given.has(naming.unit))
}
