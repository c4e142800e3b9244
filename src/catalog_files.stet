// Reads the catalog and the touching list, which are CSV files with a header row.
import csv
import idmap { Id }
import unicode
import ./block_numbers
import ./catalog { Catalog, Population, Unit }
import ./words

pub data BadLine { line: Size, message: Text }

pub fn read_catalog(text: Str) -> Catalog {
  var catalog = Catalog.new()
  each_row(text, ["name", "population"], ["tract_name", "block_number"], (line, cells) => {
    (name, digits) = (cells[0], cells[1])
    population = parse_population(digits)
      else fail BadLine { line, message: "the population \"{digits}\" isn't {population_range}" }

    unit = catalog.add(Unit { name: single_spaced(name), population }) catch refusal {
      message = match refusal {
        :blank_name => "the name is blank"
        :name_taken => "\"{name}\" is already in the catalog"
        :name_of_tract => names_both(name)
        :too_many_people => "the total population isn't {population_range}"
      }

      fail BadLine { line, message }
    }

    if cells is [_, _, tract, number] { read_block(edit catalog, unit, tract, number, line) }
  })

  catalog
}

fn read_block(edit catalog: Catalog, unit: Id<Unit>, tract: Str, digits: Str, line: Size) {
  if is_blank(tract) != is_blank(digits) {
    fail BadLine {
      line,
      message: "tract_name and block_number have to be both filled or both blank",
    }
  }

  if is_blank(tract) { return }

  number = block_numbers.parse(digits)
    else fail BadLine { line, message: "the block number \"{digits}\" isn't digits alone" }

  catalog.add_block(unit, single_spaced(tract), number) catch refusal {
    message = match refusal {
      :name_of_unit => names_both(tract)
      :number_taken => "\"{tract}\" already has a block {digits}"
    }

    fail BadLine { line, message }
  }
}

pub fn read_touches(edit catalog: Catalog, text: Str) {
  each_row(text, ["unit", "neighbor"], [], (line, cells) => {
    catalog.add_touch(find_unit(catalog, cells[0], line), find_unit(catalog, cells[1], line))
  })
}

const population_range = "a whole number from 0 to {Int.max_value()}"

fn names_both(name: Str) -> Text { "\"{name}\" is the name of both a tract and a unit" }

fn single_spaced(name: Str) -> Text { unicode.words(name).join(" ") }

fn is_blank(cell: Str) -> Bool { words.split(cell).is_empty() }

fn parse_population(digits: Str) -> Population? { Population.of(try digits.parse_digits(10)) }

fn find_unit(catalog: Catalog, name: Str, line: Size) -> Id<Unit> {
  catalog.find(name) else fail BadLine { line, message: "\"{name}\" isn't in the catalog" }
}

// Passes `visit` each row's line number and its cells in the needed columns, followed by those in
// the optional ones if the file has them. This reads the header itself, since `csv.named_reader`
// would refuse a repeated column that nothing here needs.
fn each_row(text: Str, needed: [Text], optional: [Text], visit: fn(Size, [Str]) fails BadLine) {
  {
    var reader = csv.reader(text, ',')
    names: List<Text> = if reader.next() {
      reader.row.map(name => name.trim().lower_ascii())
    } else {
      []
    }

    wanted = if optional.any(name => names.has(name)) { needed + optional } else { copy needed }
    columns = wanted.filter_map(name => names.find(name))
    if columns.size < wanted.size {
      fail BadLine {
        line: reader.line,
        message: "expected a header row such as \"{wanted.join(",")}\"",
      }
    }

    if names.count(name => wanted.has(name)) > wanted.size {
      fail csv.ParseError { line: reader.line, kind: :duplicate_column }
    }

    while reader.next() {
      if reader.row.size != names.size {
        fail csv.ParseError { line: reader.line, kind: :wrong_cell_count }
      }

      visit(reader.line, columns.map(column => reader.row[column].trim()))
    }
  } catch csv.ParseError(e) {
    fail BadLine { line: e.line, message: "{e.kind.message()}" }
  }
}
