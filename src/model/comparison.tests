// Compares the command with a slow model. The model writes a bill from a generated outline, and
// works out the report from that outline, so it never reads prose and calls none of the program's
// code.
import server/scenarios
import ../end_to_end/samples { Sample }
import ../main { run_on }
import ./drafting { Draft }
import ./expected
import ./outline { BytePerPlace, Portion, World }
import ./vocabulary { Place, Share }

fn expect_as_modeled(world: World) {
  draft = Draft.of(world)
  run = run_on(Sample { units: world.catalog_file(), touching: world.touching_file() }, draft.prose)
  (exit_code, lines) = expected.report(world, draft)
  expect expected.tidy_lines(run.stdout) == lines
  expect (run.exit_code, run.stderr) == (exit_code, "")
}

test "matches a slow model" (world: World) with scenarios { expect_as_modeled(world) }

// Few generated bills name every unit once, so these are made to. Only contiguity, doubtful words
// or the preamble can fail them.
test "matches a slow model on carefully drafted bills" (
  world: World,
  homes: BytePerPlace,
  start: u8,
  has_preamble: Bool,
) with scenarios {
  var careful = world
  if not has_preamble { careful.preamble.clear() }
  for at, edit section in careful.sections {
    section.items.retain(
      item => item is :reference(_)
        | :unread_heading(_)
        | :district_word(_, _)
        | :exclusion(_)
        | :stray_number(_)
    )
    position = start % (section.items.size + 1)
    for place in reverse Place.all {
      if homes[Int(place)] % world.sections.size == at {
        section.items.insert(position, :name(place))
      }
    }
  }

  expect_as_modeled(careful)
}

// Few generated bills have words such as "part of" just before a name, so these are given some.
test "matches a slow model on bills that ask for parts" (world: World, shares: [Share; 3])
    with scenarios {
  var partial = world
  for edit section in partial.sections {
    for at in reverse 0..section.items.size { section.items.insert(at, :share(shares[at % 3])) }
  }

  expect_as_modeled(partial)
}

// Few generated bills have a remainder, and fewer have two, so these are given some.
test "matches a slow model on bills with remainders" (world: World, spots: [(u8, u8)?; 3])
    with scenarios {
  var split = world
  for spot in spots {
    (section, position) = spot else continue
    edit items = split.sections[section % world.sections.size].items
    portion = Portion { lead: :remainder, list: none, exception: none, closing: :plain }
    items.insert(position % (items.size + 1), :portion(portion))
  }

  expect_as_modeled(split)
}
