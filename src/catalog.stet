// The census units that a bill may name, with their populations, their tracts and which of them
// touch.
import idmap { Id, ManyToMany, NamedIdMap }
import sorted { SortedMap }
import ./block_numbers { BlockNumber }
import ./words

pub type Population = Int where it >= 0

pub data Unit { name: Text, population: Population }

// A tract that's divided into blocks. Its blocks are units, and it isn't one itself.
pub type Tract { pub readonly name: Text, pub readonly blocks: SortedMap<BlockNumber, Id<Unit>> }
  claim @blocks.is_valid()

pub spec fn Tract.has_number(self, number: BlockNumber) -> Bool {
  any block in @blocks.entries() { block.key == number }
}

pub spec fn Tract.has_unit(self, unit: Id<Unit>) -> Bool {
  any block in @blocks.entries() { block.value == unit }
}

// What a name in the catalog stands for.
pub type Place = unit(Id<Unit>) | tract(Id<Tract>)

pub type Catalog {
  pub readonly units: NamedIdMap<Text, Unit>,    // by `words.name_key`
  pub readonly tracts: NamedIdMap<Text, Tract>,  // likewise
  pub readonly touches: ManyToMany<Unit, Unit, ()>,
  pub readonly population: Population,
}
  claim every name: Text { @units.find(name) is none or @tracts.find(name) is none }
  claim @touches.joins(@units.by_id, @units.by_id)
  claim every a: Id<Unit> {
    every b: Id<Unit> { @touches.has(a, b) == @touches.has(b, a) }
  }
  claim @population == @units.by_id.values.sum(unit => unit.population)

pub spec fn Catalog.people_in(self, unit: Id<Unit>) -> Int {
  if @units.has(unit) { @units.at(unit).population } else { 0 }
}

pub proof fn units_add_up(catalog: Catalog) {
  claim catalog.units.by_id.ids().sum(unit => catalog.people_in(unit)) == catalog.population
}

pub type Refusal = blank_name | name_taken | name_of_tract | too_many_people
pub type BlockRefusal = name_of_unit | number_taken

pub fn Catalog.new() -> Catalog {
  Catalog {
    units: NamedIdMap.new(),
    tracts: NamedIdMap.new(),
    touches: ManyToMany.new(),
    population: 0,
  }
}

pub fn Catalog.add(edit self, take unit: Unit) -> Id<Unit> {
  spec name = words.name_key(old unit.name)
  claim fails
    == (name.is_empty()
      or (old @units).find(name) is not none
      or (old @tracts).find(name) is not none
      or old @population + old unit.population > Int.max_value())

  claim if succeeds {
    not (old @units).has(result) and @units.get(result) == old unit
  }

  claim if succeeds { @units.find(name) == result }

  // Adding a unit never replaces another, and a refusal changes nothing.
  claim if succeeds {
    every other: Id<Unit> {
      other == result or @units.get(other) == (old @units).get(other)
    }
  } else {
    identical(self, old self)
  }

  claim identical(@touches, old @touches)

  key = words.name_key(unit.name)
  if key.is_empty() { fail Refusal.blank_name }
  if @tracts.find(key) is not none { fail Refusal.name_of_tract }
  population = @population.checked_add(unit.population) else fail Refusal.too_many_people
  id = @units.add(key, unit) else fail Refusal.name_taken
  @population = population
  id
}

// Makes a unit one of a tract's blocks, and adds the tract if it's new.
pub fn Catalog.add_block(edit self, unit: Id<Unit>, tract_name: Str, take number: BlockNumber) {
  require @units.has(unit)
  claim identical(@units, old @units) and identical(@touches, old @touches)

  key = words.name_key(tract_name)
  if @units.find(key) is not none { fail BlockRefusal.name_of_unit }
  tract = @tracts.find_or_add_by(key, _ => Tract { name: tract_name, blocks: SortedMap.new() })
  edit blocks = @tracts.at(tract).blocks
  if blocks.has(number) { fail BlockRefusal.number_taken }
  _ = blocks.put(number, unit)
}

pub fn Catalog.find(self, name: Str) -> Id<Unit>? { @units.find(words.name_key(name)) }

pub fn Catalog.find_place(self, name: Str) -> Place? {
  key = words.name_key(name)
  if @units.find(key) is some(unit) { :unit(unit) } else { :tract(try @tracts.find(key)) }
}

pub fn Catalog.spelling(self, place: Place) -> Str {
  match place {
    :unit(unit) => @units.at(unit).name
    :tract(tract) => @tracts.at(tract).name
  }
}

// Records that two units touch each other. Recording it again changes nothing.
pub fn Catalog.add_touch(edit self, a: Id<Unit>, b: Id<Unit>) {
  require @units.has(a) and @units.has(b)
  claim identical(@units, old @units)
  claim every x: Id<Unit> {
    every y: Id<Unit> {
      @touches.has(x, y) == ((old @touches).has(x, y) or (x, y) == (a, b) or (x, y) == (b, a))
    }
  }

  _ = @touches.add(a, b, ())
  _ = @touches.add(b, a, ())
}
