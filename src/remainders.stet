// Works out which of a tract's blocks are left over for "the remainder of" it.
import idmap { Id }
import ./catalog { Catalog, Tract, Unit }
import ./mention { Mention }
import ./naming { Naming, lists }
import ./selection

// Whether a description names the unit, other than by a remainder.
spec fn is_given(found: [Mention], body_start: Size, unit: Id<Unit>) -> Bool {
  any mention in found {
    mention.start >= body_start and mention.remainder is none and lists(mention.namings, unit)
  }
}

// Whether each remainder names just those of its tract's blocks that aren't given elsewhere.
pub spec fn are_filled(catalog: Catalog, found: [Mention], body_start: Size) -> Bool {
  every mention in found {
    if mention.remainder is some(remainder) {
      catalog.tracts.has(remainder.tract) and every unit: Id<Unit> {
        lists(mention.namings, unit)
          == (catalog.tracts.at(remainder.tract).has_unit(unit)
            and not is_given(found, body_start, unit))
      }
    }
  }
}

// A remainder never puts a block in dispute with a district that names it, and leaves no block of
// its tract without a district.
pub proof fn splits_cleanly(
  catalog: Catalog,
  found: [Mention],
  body_start: Size,
  rest: Mention,
  unit: Id<Unit>,
) {
  require are_filled(catalog, found, body_start), found.has(rest), rest.start >= body_start
  claim if rest.remainder is not none and lists(rest.namings, unit) {
    every other in found {
      other.start < body_start or other.remainder is not none or not lists(other.namings, unit)
    }
  }

  claim if rest.remainder is some(remainder) and catalog.tracts.at(remainder.tract).has_unit(unit) {
    any mention in found { mention.start >= body_start and lists(mention.namings, unit) }
  }
}

// Gives each remainder its leftover blocks. The descriptions start at the word `body_start`.
pub fn fill(catalog: Catalog, edit found: [Mention], body_start: Size) {
  claim are_filled(catalog, found, body_start)

  // Nothing changes but the remainders' blocks.
  claim every at, was in old found {
    found[at]
      == if was.remainder is none { was } else { Mention { ..was, namings: found[at].namings } }
  }

  if found.all(mention => mention.remainder is none) { return }

  // No remainder takes from another, so two districts that ask for the same one both claim it.
  given = given_units(found, body_start)
  for edit mention in found {
    if mention.remainder is some(remainder) {
      mention.namings = leftovers(catalog.tracts.at(remainder.tract), remainder.name.line, given)
    }
  }
}

fn given_units(found: [Mention], body_start: Size) -> Set<Id<Unit>> {
  claim every unit: Id<Unit> { result.has(unit) == is_given(found, body_start, unit) }

  var given = Set<Id<Unit>>()
  for mention in found {
    if mention.start >= body_start and mention.remainder is none {
      given.extend(mention.namings.map(naming => naming.unit))
    }
  }

  given
}

fn leftovers(tract: Tract, line: Size, given: Set<Id<Unit>>) -> List<Naming> {
  claim every unit: Id<Unit> {
    lists(result, unit) == (tract.has_unit(unit) and not given.has(unit))
  }

  selection.namings(tract, line, none, []).filter(naming => not given.has(naming.unit))
}
