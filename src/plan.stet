// Which districts name which units, and so which units count for each district.
import idmap { Id, ManyToMany, NamedIdMap }
import ./bill { Description, Naming }
import ./catalog { Catalog, Population, Unit }

pub data District { label: Text }

pub type Plan {
  pub readonly catalog: Catalog,
  pub readonly districts: NamedIdMap<Text, District>,      // by label, in the bill's order
  pub readonly namings: ManyToMany<District, Unit, Size>,  // with the line of the first naming
}
  claim @namings.joins(@districts.by_id, @catalog.units.by_id)

// Descriptions with the same label are parts of one district.
pub fn Plan.of(take catalog: Catalog, descriptions: [Description]) -> Plan {
  claim identical(result.catalog, old catalog)

  // A district is linked to just the units that its descriptions name.
  claim every label: Text {
    every unit: Id<Unit> {
      result.links(label, unit) == describes(descriptions, label, unit)
    }
  }

  var plan = Plan { catalog, districts: NamedIdMap.new(), namings: ManyToMany.new() }
  for description in descriptions { plan.add(description) }

  plan
}

pub spec fn Plan.links(self, label: Text, unit: Id<Unit>) -> Bool {
  @districts.find(label) is some(district) and @namings.has(district, unit)
}

pub spec fn describes(descriptions: [Description], label: Text, unit: Id<Unit>) -> Bool {
  any description in descriptions {
    description.district == label and lists(description.namings, unit)
  }
}

pub spec fn lists(namings: [Naming], unit: Id<Unit>) -> Bool {
  any naming in namings { naming.unit == unit }
}

fn Plan.add(edit self, description: Description) {
  claim every label: Text {
    every unit: Id<Unit> {
      @links(label, unit)
        == ((old self).links(label, unit)
          or (label == description.district and lists(description.namings, unit)))
    }
  }

  district =
    @districts.find_or_add_by(description.district, _ => District { label: description.district })
  for at, naming in description.namings {
    invariant every other: Id<District> {
      every unit: Id<Unit> {
        @namings.has(other, unit)
          == ((old @namings).has(other, unit)
            or (other == district and lists(description.namings[..at], unit)))
      }
    }

    if not @catalog.units.has(naming.unit) { panic("the bill was read with this catalog") }
    _ = @namings.add(district, naming.unit, naming.line)
  }
}

// Whether this district names the unit, and no other does.
pub spec fn Plan.counts_for(self, unit: Id<Unit>, district: Id<District>) -> Bool {
  every other: Id<District> { @namings.has(other, unit) == (other == district) }
}

pub type Standing = unnamed | counted(Id<District>) | contested(List<Id<District>>)

pub fn Plan.standing(self, unit: Id<Unit>) -> Standing {
  claim (result is :unnamed) == every district: Id<District> { not @namings.has(district, unit) }
  claim every district: Id<District> {
    (result == :counted(district)) == @counts_for(unit, district)
  }

  claim if result is :contested(rivals) {
    every district: Id<District> { rivals.has(district) == @namings.has(district, unit) }
  }

  claimants = @namings.lefts_of(unit)
  first = claimants.first() else return :unnamed
  if claimants.all(district => district == first) { :counted(first) } else { :contested(claimants) }
}

pub fn Plan.units_of(self, district: Id<District>) -> Set<Id<Unit>> {
  claim every unit: Id<Unit> { result.has(unit) == @counts_for(unit, district) }

  Set.of(@namings.rights_of(district)).filter(unit => @standing(unit) == :counted(district))
}

pub fn Plan.population_of(self, district: Id<District>) -> Population {
  claim result == @units_of(district).keys().sum(unit => @catalog.units.at(unit).population)

  // This can't overflow, since the whole catalog's population fits.
  @units_of(district).keys().sum(unit => @catalog.units.at(unit).population)
}

// Nobody is counted in two districts.
pub proof fn no_unit_counts_twice(plan: Plan, a: Id<District>, b: Id<District>, unit: Id<Unit>) {
  claim if plan.units_of(a).has(unit) and plan.units_of(b).has(unit) { a == b }
}

// A unit that isn't unnamed or contested is among the units of one of the plan's districts.
pub proof fn no_unit_goes_missing(plan: Plan, unit: Id<Unit>) {
  claim if plan.standing(unit) is :counted(district) {
    plan.districts.has(district) and plan.units_of(district).has(unit)
  }
}
