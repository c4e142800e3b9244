// Which of a tract's blocks a list and an exception name, and what's wrong with their items.
import idmap { Id }
import ./catalog { Tract, Unit }
import ./list_reader { Item, Number }

pub data Naming { unit: Id<Unit>, line: Size }
pub data Quote { text: Text, line: Size }

// With no list, this starts from the whole tract, whose name is on `line`.
pub fn namings(tract: Tract, line: Size, list: [Item]?, exception: [Item]) -> List<Naming> {
  listed = if list is some(items) {
    items.flat_map(item => blocks_of(tract, item)
      .map(unit => Naming { unit, line: item.first.line }))
  } else {
    tract.blocks.values().map(unit => Naming { unit, line })
  }

  left_out = Set.of(exception.flat_map(item => blocks_of(tract, item)))
  listed.filter(naming => not left_out.has(naming.unit))
}

// A range that's backward or has an unknown end has no blocks.
fn blocks_of(tract: Tract, item: Item) -> List<Id<Unit>> {
  (first, last) = (item.first.value, item.last?.value else item.first.value)
  if not tract.blocks.has(first) or not tract.blocks.has(last) { return [] }
  tract.blocks.iter().at_least(first).at_most(last).map((_, unit) => unit)
}

pub fn unknown_names(tract: Tract, items: [Item]) -> List<Quote> {
  var found = List<Quote>()
  for item in items {
    if unknown_name(tract, item.first) is some(name) { found.push(name) }
    if item.last is some(last) and unknown_name(tract, last) is some(name) { found.push(name) }
  }

  found
}

fn unknown_name(tract: Tract, number: Number) -> Quote? {
  if tract.blocks.has(number.value) { return none }
  Quote { text: "{tract.name} Block {number.written}", line: number.line }
}

pub fn backward_ranges(tract: Tract, items: [Item]) -> List<Quote> {
  items.filter_map(item => {
    (first, last) = (item.first, try item.last)
    is_known = tract.blocks.has(first.value) and tract.blocks.has(last.value)
    if not is_known or first.value <= last.value { return none }
    Quote { text: "{first.written} to {last.written}", line: first.line }
  })
}
