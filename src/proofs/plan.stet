// Lemmas for the claims in plan.stet.
part of plan

pub proof fn labels_are_found(plan: Plan, label: Text) {
  claim plan.labels().has(label) == (plan.districts.find(label) is not none)

  if plan.labels().find(label) is some(at) {
    district = plan.districts.by_id.id_at(at)
    prove plan.districts.has(district)
    prove plan.districts.by_id.values[at].label == label
    prove plan.districts.at(district) == plan.districts.by_id.values[at]
    prove plan.districts.at(district).label == label
    prove plan.districts.find(label) == district
  }

  if plan.districts.find(label) is some(district) {
    prove plan.labels()[plan.districts.by_id.position_of(district)] == label
  }
}

proof fn sum_of_own_units(plan: Plan, district: Id<District>, own: [Id<Unit>]) {
  require own.all_distinct(unit => unit)
  require every unit: Id<Unit> { own.has(unit) == plan.counts_for(unit, district) }
  claim own.sum(unit => plan.catalog.people_in(unit)) == plan.people_for(district)
  claim plan.people_for(district) <= plan.catalog.population

  units = plan.catalog.units.by_id.ids()
  sum_of_subset(own, units, unit => plan.catalog.people_in(unit))
  catalog.units_add_up(plan.catalog)  // This is why no district has more people than the catalog.
}

proof fn sum_of_subset(subset: [Id<Unit>], whole: [Id<Unit>], term: fn(Id<Unit>) -> Int) {
  require subset.all_distinct(unit => unit), whole.all_distinct(unit => unit)
  require every unit in subset { whole.has(unit) }
  claim subset.sum(term) == whole.sum(unit => if subset.has(unit) { term(unit) } else { 0 })

  if subset.last() is some(last) and whole.find(last) is some(at) {
    rest = subset[..subset.size - 1]
    sum_of_subset(rest, whole, term)
    sum_differs_at(
      whole,
      at,
      unit => if subset.has(unit) { term(unit) } else { 0 },
      unit => if rest.has(unit) { term(unit) } else { 0 },
    )
  }
}

pub proof fn any_order_will_do(plan: Plan, district: Id<District>, units: Units) {
  require every unit: Id<Unit> { units.has(unit) == plan.counts_for(unit, district) }
  claim plan.is_one_piece(district)
    == (units.size > 0 and contiguity.is_connected(plan.catalog, units))

  prove every same: Units {
    if every unit: Id<Unit> { same.has(unit) == units.has(unit) } {
      (same.size > 0) == (units.size > 0)
        and contiguity.is_connected(plan.catalog, same)
          == contiguity.is_connected(plan.catalog, units)
    }
  } by {
    contiguity.order_is_ignored(plan.catalog, same, units)
    contiguity.order_is_ignored(plan.catalog, units, same)
  }
}
