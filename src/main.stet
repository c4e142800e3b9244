// district-check BILL CATALOG TOUCHING
//
// Exits with 1 if the bill has errors, 2 if an input can't be used, and 3 if output was lost.
import cli
import io
import system
import ./bill { Bill }
import ./bill_reader
import ./catalog { Catalog }
import ./catalog_files { BadLine }
import ./report { Report }
import ./review

// Checks the population and contiguity of the districts that a bill describes.
data Options {
  bill: cli.File,  // the bill, as plain text
  // a CSV file with name and population, and perhaps tract_name and block_number
  catalog: cli.File,
  touching: cli.File,  // a CSV file with the columns unit and neighbor
}

Options is cli.Cli { bill as "BILL", catalog as "CATALOG", touching as "TOUCHING" }

type BadInput { message: Text }

fn read_text(file: cli.File) -> Text {
  io.read_text(file.path()) catch e { fail BadInput { message: "{e.unquoted()}" } }
}

fn bad_line(file: cli.File, e: BadLine) -> BadInput {
  BadInput { message: "{file.path()}: line {e.line}: {e.message}" }
}

fn load_catalog(options: Options) -> Catalog {
  var catalog = catalog_files.read_catalog(read_text(options.catalog)) catch BadLine(e) {
    fail bad_line(options.catalog, e)
  }

  catalog_files.read_touches(edit catalog, read_text(options.touching)) catch BadLine(e) {
    fail bad_line(options.touching, e)
  }

  catalog
}

fn load_bill(options: Options, catalog: Catalog) -> Bill {
  claim if succeeds { bill_reader.read_bill(catalog: catalog) returned result }

  prose = read_text(options.bill)
  parsed = bill_reader.read_bill(catalog, prose) catch _ {
    fail BadInput { message: "{options.catalog.path()}: a name is too long to search for" }
  }

  if parsed.descriptions.is_empty() {
    fail BadInput {
      message: "{options.bill.path()}: found no heading such as \"District 1 consists of\"",
    }
  }

  parsed
}

fn check(options: Options) -> Report {
  // What's reviewed is just what was read.
  claim before review.review(units, parsed_bill) {
    load_catalog returned units and load_bill(catalog: units) returned parsed_bill
  }

  catalog = load_catalog(options)
  parsed = load_bill(options, catalog)
  review.review(catalog, parsed)
}

fn main() -> u8 {
  // Unless the report is lost, it's all that's printed, and the exit code follows its verdict.
  claim every review.review returned checked {
    result == 3
      or (io.printed() == checked.text.bytes and result == if checked.has_errors { 1 } else { 0 })
  }

  claim (result == 3) == io.write_stdout failed _

  // Only --help can exit with 0 without reviewing a bill.
  claim result != 0 or review.review returned _ or cli.report called

  options = cli.read<Options>("district-check") catch e { return cli.report(e) }
  checked = check(options) catch e {
    return io.report(2, "district-check: {system.unquoted_line(e.message)}")
  }

  io.write_stdout(checked.text) catch e {
    return io.report(3, "district-check: the report is incomplete: {e}")
  }

  if checked.has_errors { 1 } else { 0 }
}
