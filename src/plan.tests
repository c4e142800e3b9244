import ./bill_reader
import ./catalog_files

fn plan_of(prose: Str) -> Plan {
  catalog = catalog_files.read_catalog("name,population\nAsh,1\nElm,10\nFir,100\nOak,1000")
  Plan.of(catalog, bill_reader.read_bill(catalog, prose).descriptions)
}

fn Plan.populations(self) -> List<Int> { @districts.by_id.ids().map(id => Int(@population_of(id))) }

test "a district's population is the sum of its units', however often it names them" {
  plan = plan_of("District 1: Ash, Elm, Ash. District 2: Fir. District 1: Elm, Oak. District 3:")
  expect plan.populations() == [1011, 100, 0]
}

test "a unit in several districts counts for none of them" {
  plan = plan_of("District 1: Ash, Elm. District 2: Elm, Fir. District 3: Elm.")
  expect plan.populations() == [1, 100, 0]

  districts = plan.districts.by_id.ids()
  expect plan.catalog.units.by_id.ids().map(unit => plan.standing(unit))
    == [:counted(districts[0]), :contested(districts), :counted(districts[1]), :unnamed]
}
