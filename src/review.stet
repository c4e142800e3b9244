// Takes a bill that has been read all the way to its report, and says what a clean report means.
part proofs/review

import idmap { Id }
import ./bill { Bill, Description, describes }
import ./catalog { Catalog, Unit }
import ./contiguity { Units }
import ./findings
import ./plan { District, Plan, distinct_labels, labels_are_found }
import ./report { Report }
import ./tally { Tally }

// This is worded in terms of the bill and the catalog alone, so it shares nothing with a Plan.
pub spec fn is_sound(catalog: Catalog, bill: Bill) -> Bool {
  bill.has_only_known_names()
    and not bill.may_be_misread()
    and names_every_unit_once(catalog, bill.descriptions)
    and every description in bill.descriptions {
      is_one_piece(catalog, bill.descriptions, description.district)
    }
}

// Whether each unit of the catalog is named under exactly one label.
spec fn names_every_unit_once(catalog: Catalog, descriptions: [Description]) -> Bool {
  every unit in catalog.units.by_id.ids() {
    any description in descriptions {
      every label: Text {
        describes(descriptions, label, unit) == (label == description.district)
      }
    }
  }
}

// Whether there are units under this label, and the touching list connects them.
spec fn is_one_piece(catalog: Catalog, descriptions: [Description], label: Text) -> Bool {
  any units: Units {
    (every unit: Id<Unit> { units.has(unit) == describes(descriptions, label, unit) })
      and units.size > 0
      and contiguity.is_connected(catalog, units)
  }
}

pub fn review(take catalog: Catalog, bill: Bill) -> Report {
  require not bill.descriptions.is_empty()
  claim result.has_errors == not is_sound(old catalog, bill)
  claim result.says_no_errors() == is_sound(old catalog, bill)

  plan = Plan.of(catalog, bill.descriptions)
  districts = plan.districts.by_id.ids()
  tallies = districts.map(district => Tally.of(plan, district))
  prove every at, tally in tallies { tally.is_sound() == plan.is_one_piece(districts[at]) }
  proof plan_is_sound_if_bill_is(plan, bill.descriptions)
  report.write(plan, tallies, findings.find(bill, plan, tallies))
}
