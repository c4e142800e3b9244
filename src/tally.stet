// The figures that are reported for each district.
import idmap { Id }
import ./balance { DistrictCount, MixedNumber }
import ./catalog { Population }
import ./contiguity { Units }
import ./plan { District, Plan, any_order_will_do }

pub data Tally {
  label: Text,
  unit_count: Size,
  population: Population,
  deviation: MixedNumber,
  basis_points: Int?,
  pieces: List<Units>,
}

pub fn Tally.is_contiguous(self) -> Bool { @pieces.size <= 1 }

pub spec fn Tally.is_sound(self) -> Bool { @unit_count > 0 and @is_contiguous() }

pub fn Tally.of(plan: Plan, district: Id<District>) -> Tally {
  require plan.districts.has(district)
  claim result.label == plan.districts.at(district).label
  claim result.unit_count == plan.units_of(district).size
  claim result.population == plan.population_of(district)
  claim contiguity.are_pieces(plan.catalog, plan.units_of(district), result.pieces)
  claim result.is_contiguous() == contiguity.is_connected(plan.catalog, plan.units_of(district))
  claim result.is_sound() == plan.is_one_piece(district)

  spec districts = plan.labels().size
  spec people = plan.catalog.population
  claim result.deviation.equals_ratio(result.population * districts - people, districts)
  claim (result.basis_points is none) == (people == 0)
  claim if result.basis_points is some(points) {
    balance.is_rounded(points, 10_000 * (result.population * districts - people), people)
  }

  units = plan.units_of(district)
  proof any_order_will_do(plan, district, units)
  population = plan.population_of(district)
  total = plan.catalog.population
  count: DistrictCount = plan.districts.by_id.size()
  Tally {
    label: plan.districts.at(district).label,
    unit_count: units.size,
    population,
    deviation: balance.deviation(population, total, count),
    basis_points: balance.deviation_basis_points(population, total, count),
    pieces: contiguity.pieces(plan.catalog, units),
  }
}
