// Works out which of a tract's blocks are left over for "the remainder of" it.
import idmap { Id }
import ./catalog { Catalog, Tract, Unit }
import ./mention { Mention }
import ./naming { Naming, lists }
import ./selection

// Whether a mention names the unit, other than by a remainder.
spec fn is_given(found: [Mention], unit: Id<Unit>) -> Bool {
  any mention in found { mention.remainder is none and lists(mention.namings, unit) }
}

// Whether each remainder names just those of its tract's blocks that aren't given elsewhere.
pub spec fn are_filled(catalog: Catalog, found: [Mention]) -> Bool {
  every mention in found {
    if mention.remainder is some(remainder) {
      catalog.tracts.has(remainder.tract) and every unit: Id<Unit> {
        lists(mention.namings, unit)
          == (catalog.tracts.at(remainder.tract).has_unit(unit) and not is_given(found, unit))
      }
    }
  }
}

// A remainder never puts a block in dispute with a district that names it, and leaves no block of
// its tract without a district.
pub proof fn splits_cleanly(catalog: Catalog, found: [Mention], rest: Mention, unit: Id<Unit>) {
  require are_filled(catalog, found), found.has(rest)
  claim if rest.remainder is not none and lists(rest.namings, unit) {
    every other in found {
      other.remainder is not none or not lists(other.namings, unit)
    }
  }

  claim if rest.remainder is some(remainder) and catalog.tracts.at(remainder.tract).has_unit(unit) {
    any mention in found { lists(mention.namings, unit) }
  }
}

// Gives each remainder its leftover blocks.
pub fn fill(catalog: Catalog, edit found: [Mention]) {
  claim are_filled(catalog, found)

  // Nothing changes but the remainders' blocks.
  claim every at, was in old found {
    found[at]
      == if was.remainder is none { was } else { Mention { ..was, namings: found[at].namings } }
  }

  if found.all(mention => mention.remainder is none) { return }

  // No remainder takes from another, so two districts that ask for the same one both claim it.
  given = given_units(found)
  for edit mention in found {
    if mention.remainder is some(remainder) {
      mention.namings = leftovers(catalog.tracts.at(remainder.tract), remainder.name.line, given)
    }
  }
}

fn given_units(found: [Mention]) -> Set<Id<Unit>> {
  claim every unit: Id<Unit> { result.has(unit) == is_given(found, unit) }

  var given = Set<Id<Unit>>()
  for mention in found {
    if mention.remainder is none { given.extend(mention.namings.map(naming => naming.unit)) }
  }

  given
}

fn leftovers(tract: Tract, line: Size, given: Set<Id<Unit>>) -> List<Naming> {
  claim every unit: Id<Unit> {
    lists(result, unit) == (tract.has_unit(unit) and not given.has(unit))
  }

  selection.namings(tract, line, none, []).filter(naming => not given.has(naming.unit))
}
