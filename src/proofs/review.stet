// Lemmas for the claims in review.stet.
part of review

proof fn plan_is_sound_if_bill_is(plan: Plan, descriptions: [Description]) {
  require plan.labels() == distinct_labels(descriptions)
  require every label: Text {
    every unit: Id<Unit> {
      plan.links(label, unit) == describes(descriptions, label, unit)
    }
  }

  claim plan.counts_every_unit() == names_every_unit_once(plan.catalog, descriptions)
  claim if plan.counts_every_unit() {
    (every district in plan.districts.by_id.ids() { plan.is_one_piece(district) })
      == every description in descriptions {
        is_one_piece(plan.catalog, descriptions, description.district)
      }
  }

  prove every description in descriptions {
    plan.districts.find(description.district) is not none
  } by {
    labels_are_found(plan, description.district)
  }

  prove every district in plan.districts.by_id.ids() {
    any description in descriptions { plan.districts.find(description.district) == district }
  } by {
    labels_are_found(plan, plan.districts.at(district).label)
  }

  prove every description in descriptions {
    if plan.districts.find(description.district) is some(district) {
      every unit: Id<Unit> {
        plan.counts_for(unit, district) == every label: Text {
          describes(descriptions, label, unit) == (label == description.district)
        }
      }
    }
  } by {
    if plan.districts.find(description.district) is some(district) {
      counts_by_label(plan, description.district, district)
    }
  }

  prove if plan.counts_every_unit() {
    every description in descriptions {
      if plan.districts.find(description.district) is some(district) {
        plan.is_one_piece(district)
          == is_one_piece(plan.catalog, descriptions, description.district)
      }
    }
  } by {
    prove every district: Id<District> {
      every unit: Id<Unit> {
        plan.counts_for(unit, district) == plan.namings.has(district, unit)
      }
    }
  }
}

proof fn counts_by_label(plan: Plan, label: Text, district: Id<District>) {
  require plan.districts.find(label) == district
  claim every unit: Id<Unit> {
    plan.counts_for(unit, district)
      == every other: Text { plan.links(other, unit) == (other == label) }
  }

  prove every other: Id<District> {
    every unit: Id<Unit> {
      if plan.namings.has(other, unit) { plan.links(plan.districts.at(other).label, unit) }
    }
  }
}
