// Which districts name which units, and so which units count for each district.
part proofs/plan

import idmap { Id, ManyToMany, NamedIdMap }
import ./bill { Description, describes }
import ./catalog { Catalog, Population, Unit }
import ./contiguity { Units }
import ./naming { lists }

pub data District { label: Text }

pub type Plan {
  pub readonly catalog: Catalog,
  pub readonly districts: NamedIdMap<Text, District>,      // by label, in the bill's order
  pub readonly namings: ManyToMany<District, Unit, Size>,  // with the line of the first naming
}
  claim @namings.joins(@districts.by_id, @catalog.units.by_id)

  // A district is found by the label that it's shown with, and by no other.
  claim every label: Text {
    every district: Id<District> {
      (@districts.find(label) == district)
        == (@districts.has(district) and @districts.at(district).label == label)
    }
  }

// Descriptions with the same label are parts of one district.
pub fn Plan.of(take catalog: Catalog, descriptions: [Description]) -> Plan {
  claim identical(result.catalog, old catalog)

  // A district is linked to just the units that its descriptions name.
  claim every label: Text {
    every unit: Id<Unit> {
      result.links(label, unit) == describes(descriptions, label, unit)
    }
  }

  // There's one district for each label, even if it has no units. The ideal depends on that count.
  claim result.labels() == distinct_labels(descriptions)

  var plan = Plan { catalog, districts: NamedIdMap.new(), namings: ManyToMany.new() }
  for description in descriptions { plan.add(description) }

  plan
}

pub spec fn Plan.labels(self) -> [Text] { @districts.by_id.values.map(district => district.label) }

// Each label once, in the order of its first heading.
pub spec fn distinct_labels(descriptions: [Description]) -> [Text] {
  claim result.all_distinct(label => label)
  claim every label: Text {
    result.has(label) == any description in descriptions { description.district == label }
  }

  last = descriptions.last() else return []
  earlier = distinct_labels(descriptions[..descriptions.size - 1])
  if earlier.has(last.district) { earlier } else { earlier + [last.district] }
}

pub spec fn Plan.links(self, label: Text, unit: Id<Unit>) -> Bool {
  @districts.find(label) is some(district) and @namings.has(district, unit)
}

fn Plan.add(edit self, description: Description) {
  spec labels = (old self).labels()
  claim @labels()
    == if labels.has(description.district) { labels } else { labels + [description.district] }

  claim every label: Text {
    every unit: Id<Unit> {
      @links(label, unit)
        == ((old self).links(label, unit)
          or (label == description.district and lists(description.namings, unit)))
    }
  }

  proof labels_are_found(self, description.district)
  district =
    @districts.find_or_add_by(description.district, _ => District { label: description.district })

  prove if not labels.has(description.district) {
    @districts.by_id.values
      == old @districts.by_id.values + [District { label: description.district }]
  }

  for at, naming in description.namings {
    invariant every other: Id<District> {
      every unit: Id<Unit> {
        @namings.has(other, unit)
          == ((old @namings).has(other, unit)
            or (other == district and lists(description.namings[..at], unit)))
      }
    }

    if not @catalog.units.has(naming.unit) { panic("the bill was read with this catalog") }
    _ = @namings.add(district, naming.unit, naming.line)
  }
}

// Whether this district names the unit, and no other does.
pub spec fn Plan.counts_for(self, unit: Id<Unit>, district: Id<District>) -> Bool {
  every other: Id<District> { @namings.has(other, unit) == (other == district) }
}

pub spec fn Plan.counts_every_unit(self) -> Bool {
  every unit in @catalog.units.by_id.ids() {
    any district in @districts.by_id.ids() { @counts_for(unit, district) }
  }
}

// Whether some units count for the district, and the touching list connects them.
pub spec fn Plan.is_one_piece(self, district: Id<District>) -> Bool {
  any units: Units {
    (every unit: Id<Unit> { units.has(unit) == @counts_for(unit, district) })
      and units.size > 0
      and contiguity.is_connected(@catalog, units)
  }
}

pub type Standing = unnamed | counted(Id<District>) | contested(List<Id<District>>)

pub fn Plan.standing(self, unit: Id<Unit>) -> Standing {
  claim (result is :unnamed) == every district: Id<District> { not @namings.has(district, unit) }
  claim every district: Id<District> {
    (result == :counted(district)) == @counts_for(unit, district)
  }

  claim if result is :contested(rivals) {
    every district: Id<District> { rivals.has(district) == @namings.has(district, unit) }
  }

  claimants = @namings.lefts_of(unit)
  first = claimants.first() else return :unnamed
  if claimants.all(district => district == first) { :counted(first) } else { :contested(claimants) }
}

pub fn Plan.units_of(self, district: Id<District>) -> Set<Id<Unit>> {
  claim every unit: Id<Unit> { result.has(unit) == @counts_for(unit, district) }

  Set.of(@namings.rights_of(district)).filter(unit => @standing(unit) == :counted(district))
}

// Goes through the whole catalog, and adds up the units that count for the district.
pub spec fn Plan.people_for(self, district: Id<District>) -> Int {
  @catalog.units.by_id.ids().sum(unit => @share(unit, district))
}

spec fn Plan.share(self, unit: Id<Unit>, district: Id<District>) -> Int {
  if @counts_for(unit, district) { @catalog.people_in(unit) } else { 0 }
}

pub fn Plan.population_of(self, district: Id<District>) -> Population {
  claim result == @units_of(district).keys().sum(unit => @catalog.units.at(unit).population)
  claim result == @people_for(district)
  claim result <= @catalog.population

  units = @units_of(district).keys()
  proof sum_of_own_units(self, district, units)

  // This can't overflow, since the whole catalog's population fits.
  units.sum(unit => @catalog.units.at(unit).population)
}

// If every unit counts for a district, nobody is lost and nobody is counted twice.
pub proof fn districts_add_up(plan: Plan) {
  require plan.counts_every_unit()
  claim plan.districts.by_id.ids().sum(district => plan.people_for(district))
    == plan.catalog.population

  units = plan.catalog.units.by_id.ids()
  districts = plan.districts.by_id.ids()

  sum_by_rows_or_columns(
    districts,
    units,
    (district, unit) => plan.share(unit, district),
    district => plan.people_for(district),
    unit => plan.catalog.people_in(unit),
  )
}

// Nobody is counted in two districts.
pub proof fn no_unit_counts_twice(plan: Plan, a: Id<District>, b: Id<District>, unit: Id<Unit>) {
  claim if plan.units_of(a).has(unit) and plan.units_of(b).has(unit) { a == b }
}

// A unit that isn't unnamed or contested is among the units of one of the plan's districts.
pub proof fn no_unit_goes_missing(plan: Plan, unit: Id<Unit>) {
  claim if plan.standing(unit) is :counted(district) {
    plan.districts.has(district) and plan.units_of(district).has(unit)
  }
}
