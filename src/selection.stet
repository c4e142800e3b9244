// Which of a tract's blocks a list and an exception name, and what's wrong with their items.
import idmap { Id }
import ./catalog { Tract, Unit }
import ./list_reader { Item, Number }
import ./naming { Naming, lists }
import ./quotes { Quote }

spec fn has_ends(tract: Tract, item: Item) -> Bool {
  tract.has_number(item.first.value) and tract.has_number(item.last_value())
}

// Whether the unit is a block of the tract, from one end of the item to the other.
spec fn covers(tract: Tract, item: Item, unit: Id<Unit>) -> Bool {
  has_ends(tract, item) and any block in tract.blocks.entries() {
    block.value == unit and item.first.value <= block.key <= item.last_value()
  }
}

// With no list, this starts from the whole tract, whose name is on `line`.
pub fn namings(tract: Tract, line: Size, list: [Item]?, exception: [Item]) -> List<Naming> {
  claim every unit: Id<Unit> {
    lists(result, unit)
      == ((every item in exception { not covers(tract, item, unit) })
        and if list is some(items) {
          any item in items { covers(tract, item, unit) }
        } else {
          tract.has_unit(unit)
        })
  }

  listed = if list is some(items) {
    namings_of(tract, items)
  } else {
    tract.blocks.values().map(unit => Naming { unit, line })
  }

  left_out = Set.of(namings_of(tract, exception).map(naming => naming.unit))
  listed.filter(naming => not left_out.has(naming.unit))
}

fn namings_of(tract: Tract, items: [Item]) -> List<Naming> {
  claim every unit: Id<Unit> {
    lists(result, unit) == any item in items { covers(tract, item, unit) }
  }

  var found = List<Naming>()
  for item in items {
    found.append(blocks_of(tract, item).map(unit => Naming { unit, line: item.first.line }))
  }

  found
}

// A range that's backward or has an unknown end has no blocks.
fn blocks_of(tract: Tract, item: Item) -> List<Id<Unit>> {
  claim every unit: Id<Unit> { result.has(unit) == covers(tract, item, unit) }

  (first, last) = (item.first.value, item.last_value())
  if not tract.blocks.has(first) or not tract.blocks.has(last) { return [] }
  range = tract.blocks.iter().at_least(first).at_most(last)
  prove every block in range.entries() {
    first <= block.key <= last and tract.blocks.entries().has(block)
  }

  prove has_ends(tract, item)
  range.map((_, unit) => unit)
}

pub fn unknown_names(tract: Tract, items: [Item]) -> List<Quote> {
  claim result.is_empty() == every item in items { has_ends(tract, item) }

  var found = List<Quote>()
  for item in items {
    if unknown_name(tract, item.first) is some(name) { found.push(name) }
    if item.last is some(last) and unknown_name(tract, last) is some(name) { found.push(name) }
  }

  found
}

fn unknown_name(tract: Tract, number: Number) -> Quote? {
  if tract.blocks.has(number.value) { return none }
  Quote { text: "{tract.name} Block {number.written}", line: number.line }
}

pub fn backward_ranges(tract: Tract, items: [Item]) -> List<Quote> {
  claim result.is_empty() == every item in items {
    not has_ends(tract, item) or item.first.value <= item.last_value()
  }

  items.filter_map(item => {
    (first, last) = (item.first, try item.last)
    is_known = tract.blocks.has(first.value) and tract.blocks.has(last.value)
    if not is_known or first.value <= last.value { return none }
    Quote { text: "{first.written} to {last.written}", line: first.line }
  })
}

// No item is passed over in silence: it stands for a block, or there's an error.
pub proof fn no_item_is_lost(tract: Tract, items: [Item], item: Item) {
  require items.has(item)
  claim blocks_of(tract, item).size > 0
    or unknown_names(tract, items).size > 0
    or backward_ranges(tract, items).size > 0
}
