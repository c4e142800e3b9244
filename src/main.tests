// These tests run the real main on a simulated machine. They cover the report, and input that's
// refused. Those in end_to_end/ cover each kind of wording, and those in model/ generated bills.
import server/scenarios { CommandResult, run_command, write_file }
import ./end_to_end/samples { Sample, chain }

const sound_bill = """
  Section 1. District 1 consists of Tract 12 and Tract
  12.01. District 2 consists of Tract 13 and block 1001.
  Section 2. District 3 consists of Block 1002.
  """

const command = "bill units touching"

fn write_inputs(sample: Sample, prose: Str) {
  write_file("bill", prose)
  write_file("units", sample.units)
  write_file("touching", sample.touching)
}

pub fn run_on(sample: Sample, prose: Str) -> CommandResult {
  var outcome = CommandResult {}
  scenarios.run(main, autostart: false, () => {
    write_inputs(sample, prose)
    outcome = run_command(command)
  })

  outcome
}

// These are what a run should give. A report is written without its last line break.
pub fn passed(report: Str) -> CommandResult { CommandResult { stdout: "{report}\n" } }

pub fn failed(report: Str) -> CommandResult { CommandResult { exit_code: 1, stdout: "{report}\n" } }

pub fn refused(message: Str) -> CommandResult {
  CommandResult { exit_code: 2, stderr: "district-check: {message}\n" }
}

test "a sound bill gets its table and no errors" with scenarios {
  report = """
    Total population: 3,601 in 5 units
    Ideal population: 1,200 1/3 for 3 districts

    District  Units  Population  Deviation  Percent  Contiguous
    1             2       1,200       -1/3   -0.03%  yes
    2             2       1,200       -1/3   -0.03%  yes
    3             1       1,201       +2/3   +0.06%  yes

    No errors.
    """

  expect run_on(chain, sound_bill) == passed(report)
}

test "errors about names, units and districts are reported in that order" with scenarios {
  prose = """
    District 1 consists of Tract 12, Tract 12.02, Tract 13 and Block 1001.
    District 2 consists of Block 1002.
    District 3 consists of Block 1002.
    """

  report = """
    Total population: 3,601 in 5 units
    Ideal population: 1,200 1/3 for 3 districts

    District  Units  Population   Deviation   Percent  Contiguous
    1             3       2,200    +999 2/3   +83.28%  no
    2             0           0  -1,200 1/3  -100.00%  yes
    3             0           0  -1,200 1/3  -100.00%  yes

    error: line 1: District 1 names "Tract 12.02", which isn't in the catalog
    error: Tract 12.01 (population 200) is named in no district
    error: Block 1002 (population 1,201) is named in District 2 (line 2) and District 3 (line 3), and counts for neither
    error: District 1 isn't contiguous: it's in 2 pieces
      - Tract 13 and 1 other unit
      - Tract 12
    error: District 2 has no units that count for it
    error: District 3 has no units that count for it
    6 errors.
    """

  expect run_on(chain, prose) == failed(report)
}

test "a name can't send control characters to the terminal" with scenarios {
  report = """
    Total population: 2 in 2 units
    Ideal population: 2 for 1 district

    District  Units  Population  Deviation  Percent  Contiguous
    1             1           1         -1  -50.00%  yes

    error: \u{fffd}[2J (population 1) is named in no district
    1 error.
    """

  sample = Sample { units: "name,population\nLake,1\n\u{1b}[2J,1", touching: "unit,neighbor" }
  expect run_on(sample, "District 1: Lake") == failed(report)
}

test "a name among a district's pieces can't send control characters to the terminal"
    with scenarios {
  sample = Sample { units: "name,population\nLake,1\n\u{1b}[2J,1", touching: "unit,neighbor" }
  expect run_on(sample, "District 1: Lake, \u{1b}[2J").stdout
    .ends_with("  - Lake\n  - \u{fffd}[2J\n1 error.\n")
}

test "a catalog with no people has no percentages" with scenarios {
  report = """
    Total population: 0 in 1 unit
    Ideal population: 0 for 1 district

    District  Units  Population  Deviation  Percent  Contiguous
    1             1           0          0      n/a  yes

    No errors.
    """

  sample = Sample { units: "name,population\nLake,0", touching: "unit,neighbor" }
  expect run_on(sample, "District 1: Lake") == passed(report)
}

test "a mistake in the catalog names its file and line" with scenarios {
  sample = Sample { ..chain, units: "{chain.units}\n,1" }
  expect run_on(sample, sound_bill) == refused("units: line 7: the name is blank")
}

test "a unit that has a tract's name is refused, with its file and line" with scenarios {
  sample = Sample {
    units: "name,population,tract_name,block_number\nTract 12 Block 1000,20,Tract 12,1000\nTract 13,120,,\nTRACT 12,20,,\n",
    touching: "unit,neighbor\nTract 12 Block 1000,Tract 13\n",
  }

  expect run_on(sample, "District 1 consists of Tract 12.\n")
    == refused(`units: line 4: "TRACT 12" is the name of both a tract and a unit`)
}

test "a mistake in the touching list names its file and line" with scenarios {
  sample = Sample { ..chain, touching: "unit,neighbor\nTract 12,Tract 9" }
  expect run_on(sample, sound_bill) == refused(`touching: line 2: "Tract 9" isn't in the catalog`)
}

test "a file that can't be read is refused" with scenarios {
  scenarios.run(main, autostart: false, () => {
    expect run_command("a b c") == refused("b: no such file or folder")
    expect run_command("a b").exit_code == 2
  })
}

test "a report that's lost isn't taken for a verdict" with scenarios {
  scenarios.run(main, autostart: false, () => {
    write_inputs(chain, each(sound_bill, "District 1: Tract 99"))
    process = scenarios.start_command(command, has_piped_output: true)
    process.close_output()
    expect process.wait_for_exit(1s) == 3
    expect process.stderr().starts_with("district-check: the report is incomplete: ")
  })
}
