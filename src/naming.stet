// A unit that a bill names, and the line that names it.
import idmap { Id }
import ./catalog { Unit }

pub data Naming { unit: Id<Unit>, line: Size }

pub spec fn lists(namings: [Naming], unit: Id<Unit>) -> Bool {
  any naming in namings { naming.unit == unit }
}
