// The ideal population of a district, and deviations from it, in exact integers.
import ./catalog { Population }

pub type DistrictCount = Int where 1 <= it <= 1 << 32  // An IdMap can't hold more.

// Exactly `whole + numerator / denominator`. The two parts never have opposite signs.
pub data MixedNumber { whole: Int, numerator: Int, denominator: DistrictCount }
  where -denominator < numerator < denominator,
    (whole >= 0 and numerator >= 0) or (whole <= 0 and numerator <= 0)

pub spec fn MixedNumber.equals_ratio(self, top: Int, bottom: Int) -> Bool {
  @denominator == bottom and @whole * bottom + @numerator == top
}

pub fn ideal(total: Population, districts: DistrictCount) -> MixedNumber {
  claim result.equals_ratio(total, districts)

  MixedNumber { whole: total / districts, numerator: total % districts, denominator: districts }
}

// Returns the population minus the ideal.
pub fn deviation(
  population: Population,
  total: Population,
  districts: DistrictCount,
) -> MixedNumber {
  claim never panics
  claim result.equals_ratio(population * districts - total, districts)

  // No district looks perfect because a fraction was dropped.
  claim (result.whole == 0 and result.numerator == 0) == (population * districts == total)

  target = ideal(total, districts)
  whole = population - target.whole
  if whole > 0 and target.numerator > 0 {
    MixedNumber {
      whole: whole - 1,
      numerator: districts - target.numerator,
      denominator: districts,
    }
  } else {
    MixedNumber { whole, numerator: -target.numerator, denominator: districts }
  }
}

// Whether `rounded` is the whole number that's nearest to `top / bottom`, and the even one in a
// tie.
pub spec fn is_rounded(rounded: Int, top: Int, bottom: Int) -> Bool {
  twice_the_error = 2 * (rounded * bottom - top)
  -bottom < twice_the_error < bottom
    or ((twice_the_error == bottom or twice_the_error == -bottom) and rounded % 2 == 0)
}

// Returns the deviation in hundredths of a percent of the ideal, or none if the ideal is 0.
pub fn deviation_basis_points(
  population: Population,
  total: Population,
  districts: DistrictCount,
) -> Int? {
  require population <= total
  claim (result is none) == (total == 0)
  claim if result is some(points) {
    is_rounded(points, 10_000 * (population * districts - total), total)
  }

  if total == 0 { return none }
  share = (10_000 * districts).mul_div(population, total, :half_even) else never
  share - 10_000
}

// Returns "+", "-" or, for zero, nothing.
pub fn MixedNumber.sign(self) -> Str {
  if @whole > 0 or @numerator > 0 { "+" } else if @whole < 0 or @numerator < 0 { "-" } else { "" }
}

// Writes the number without its sign and in lowest terms, as in "1,250", "1,250 1/3" or "1/3".
pub fn MixedNumber.magnitude(self) -> Text {
  whole = @whole.abs().with_commas()
  if @numerator == 0 { return whole }

  common = @numerator.abs().gcd(@denominator)
  fraction = "{@numerator.abs() / common}/{@denominator / common}"
  if @whole == 0 { fraction } else { "{whole} {fraction}" }
}
