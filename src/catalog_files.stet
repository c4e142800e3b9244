// Reads the catalog and the touching list, which are CSV files with a header row.
import csv
import idmap { Id }
import unicode
import ./catalog { Catalog, Population, Unit }

pub data BadLine { line: Size, message: Text }

pub fn read_catalog(text: Str) -> Catalog {
  var catalog = Catalog.new()
  each_row(text, "name", "population", (line, name, digits) => {
    population = parse_population(digits)
      else fail BadLine { line, message: "the population \"{digits}\" isn't {population_range}" }

    _ = catalog.add(Unit { name: unicode.words(name).join(" "), population }) catch refusal {
      message = match refusal {
        :blank_name => "the name is blank"
        :name_taken => "\"{name}\" is already in the catalog"
        :too_many_people => "the total population isn't {population_range}"
      }

      fail BadLine { line, message }
    }
  })

  catalog
}

pub fn read_touches(edit catalog: Catalog, text: Str) {
  each_row(text, "unit", "neighbor", (line, unit, neighbor) => {
    catalog.add_touch(find_unit(catalog, unit, line), find_unit(catalog, neighbor, line))
  })
}

const population_range = "a whole number from 0 to {Int.max_value()}"

fn parse_population(digits: Str) -> Population? { Population.of(try digits.parse_digits(10)) }

fn find_unit(catalog: Catalog, name: Str, line: Size) -> Id<Unit> {
  catalog.find(name) else fail BadLine { line, message: "\"{name}\" isn't in the catalog" }
}

// Passes each row's line number and its cells in two columns to `visit`. This reads the header
// itself, since `csv.named_reader` would refuse a repeated column that nothing here needs.
fn each_row(text: Str, first: Str, second: Str, visit: fn(Size, Str, Str) fails BadLine) {
  {
    var reader = csv.reader(text, ',')
    names: List<Text> = if reader.next() {
      reader.row.map(name => name.trim().lower_ascii())
    } else {
      []
    }

    (some(a), some(b)) = (names.find(first), names.find(second)) else fail BadLine {
      line: reader.line,
      message: "expected a header row such as \"{first},{second}\"",
    }

    if names.count(name => name == first or name == second) > 2 {
      fail csv.ParseError { line: reader.line, kind: :duplicate_column }
    }

    while reader.next() {
      if reader.row.size != names.size {
        fail csv.ParseError { line: reader.line, kind: :wrong_cell_count }
      }

      visit(reader.line, reader.row[a].trim(), reader.row[b].trim())
    }
  } catch csv.ParseError(e) {
    fail BadLine { line: e.line, message: "{e.kind.message()}" }
  }
}
