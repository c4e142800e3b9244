// Works out the report that a drafted bill should get.
import ./drafting { Draft, Naming }
import ./outline { World }
import ./vocabulary { Place }

fn pieces_of(world: World, places: [Place]) -> List<List<Place>> {
  var pieces = List<List<Place>>()
  for start in places {
    if pieces.any(piece => piece.has(start)) { continue }
    var reached: List<Place> = [start]
    for _ in places {
      for (a, b) in world.touches {
        if reached.has(a) and places.has(b) { reached.push_unique(b) }
        if reached.has(b) and places.has(a) { reached.push_unique(a) }
      }
    }

    pieces.push(reached)
  }

  pieces
}

// With at most three districts, a fraction is always in lowest terms.
fn mixed_number(top: Int, bottom: Int) -> Text {
  (whole, rest) = (top / bottom, top % bottom)
  if rest == 0 { return whole.with_commas() }
  if whole == 0 { "{rest}/{bottom}" } else { "{whole.with_commas()} {rest}/{bottom}" }
}

type Percent = Decimal(2)

fn row(world: World, label: Str, places: [Place], count: Int) -> Text {
  total = world.population(Place.all)
  population = world.population(places)
  excess = population * count - total
  sign = if excess > 0 { "+" } else if excess < 0 { "-" } else { "" }
  percent = if Percent.from_ratio(100 * excess.abs(), total, :half_even) is some(share) {
    "{sign}{share}%"
  } else {
    "n/a"
  }

  contiguous = if pieces_of(world, places).size > 1 { "no" } else { "yes" }
  deviation = "{sign}{mixed_number(excess.abs(), count)}"
  "{label} {places.size} {population.with_commas()} {deviation} {percent} {contiguous}"
}

fn unit_errors(world: World, place: Place, claims: [Naming]) -> List<Text> {
  start = "error: {place.spelling} (population {world.population([place])}) is named in"
  claimants = claims.map(naming => "District {naming.label} (line {naming.line})").join(" and ")
  match claims.size {
    0 => ["{start} no district"]
    1 => []
    2 => ["{start} {claimants}, and counts for neither"]
    else => ["{start} {claimants}, and counts for none of them"]
  }
}

fn district_errors(world: World, label: Str, places: [Place]) -> List<Text> {
  pieces = pieces_of(world, places).sorted_by(piece => -piece.size)
  if pieces.size == 0 {
    return ["error: District {label} has no units that count for it"]
  }

  if pieces.size == 1 { return [] }

  others = pieces[0].size - 1
  var lines: List<Text> = [
    "error: District {label} isn't contiguous: it's in {pieces.size} pieces",
    "- {pieces[0][0].spelling}{if others == 0 { "" } else { " and {others.with_noun("other unit")}" }}",
  ]
  for piece in pieces[1..] {
    lines.push("- {piece.map(place => place.spelling).sorted().join("; ")}")
  }

  lines
}

// Returns the exit code, and the report in the form that `tidy_lines` gives.
pub fn report(world: World, draft: Draft) -> (Int, List<Text>) {
  total = world.population(Place.all)
  count = draft.labels.size
  errors = draft.unknown_names
    + Place.all.flat_map(place => unit_errors(world, place, draft.claims_on(place)))
    + draft.labels.flat_map(label => district_errors(world, label, draft.places_of(label)))
    + draft.misreadings
  error_count = errors.count(line => line.starts_with("error"))

  var lines: List<Text> = [
    "Total population: {total.with_commas()} in {Place.all.size} units",
    "Ideal population: {mixed_number(total, count)} for {count.with_noun("district")}",
    "",
    "District Units Population Deviation Percent Contiguous",
  ]
  for label in draft.labels { lines.push(row(world, label, draft.places_of(label), count)) }
  lines.push("")
  lines.append(errors + draft.notes)
  lines.push(if error_count == 0 { "No errors." } else { "{error_count.with_noun("error")}." })
  (min(error_count, 1), lines)
}

// Drops what no rule settles: the columns' widths, and the order of the units within a piece.
pub fn tidy_lines(report: Str) -> List<Text> {
  report.lines().map(line => {
    piece = line.strip_prefix("  - ") else return line.words().list().join(" ")
    "- {piece.split_text("; ").list().sorted().join("; ")}"
  })
}
