// Splits a district's units into the pieces that the touching list connects.
import graph
import idmap { Id }
import ./catalog { Catalog, Unit }

pub type Units = Set<Id<Unit>>

// Whether none of the units that are in `side` touches one of them that isn't.
pub spec fn is_cut_off(catalog: Catalog, units: Units, side: Units) -> Bool {
  every a in units {
    every b in units {
      if catalog.touches.has(a, b) { side.has(a) == side.has(b) }
    }
  }
}

// Units are connected if there's no way to cut some of them off from the rest.
pub spec fn is_connected(catalog: Catalog, units: Units) -> Bool {
  every side: Units {
    if is_cut_off(catalog, units, side) {
      every a in units {
        every b in units { side.has(a) == side.has(b) }
      }
    }
  }
}

// Whether `piece` has some of the units and nothing else, is cut off from the rest, and can't
// itself be cut in two.
pub spec fn is_piece(catalog: Catalog, units: Units, piece: Units) -> Bool {
  (any unit in units { piece.has(unit) })
    and (every unit in piece { units.has(unit) })
    and is_cut_off(catalog, units, piece)
    and is_connected(catalog, piece)
}

// Whether `found` lists each piece of the units once, and nothing else.
pub spec fn are_pieces(catalog: Catalog, units: Units, found: [Units]) -> Bool {
  (every piece in found { is_piece(catalog, units, piece) })
    and (every unit in units {
      any piece in found { piece.has(unit) }
    })
    and are_apart(found)
}

pub spec fn are_apart(found: [Units]) -> Bool {
  every j in 0..found.size {
    every i in 0..j {
      every unit in found[i] { not found[j].has(unit) }
    }
  }
}

// The pieces are in the order of their first units.
pub fn pieces(catalog: Catalog, units: Units) -> List<Units> {
  claim are_pieces(catalog, units, result)
  claim (result.size <= 1) == is_connected(catalog, units)

  var found = List<Units>(), seen = Units()
  for unit in units {
    invariant every piece in found { is_piece(catalog, units, piece) }
    invariant are_apart(found)
    invariant every other: Id<Unit> {
      seen.has(other) == any piece in found { piece.has(other) }
    }

    invariant every other in units { _rest.has(other) or seen.has(other) }

    if seen.has(unit) { continue }
    piece = piece_around(catalog, units, unit)
    prove every earlier in found {
      every other in earlier { not piece.has(other) }
    } by {
      stays_on_one_side(catalog, units, piece, earlier)
    }

    seen.add_all(piece)
    found.push(piece)
  }

  proof one_piece_is_connected(catalog, units, found)
  found
}

proof fn stays_on_one_side(catalog: Catalog, units: Units, piece: Units, side: Units) {
  require is_piece(catalog, units, piece), is_cut_off(catalog, units, side)
  claim every a in piece {
    every b in piece { side.has(a) == side.has(b) }
  }

  prove is_cut_off(catalog, piece, side)
}

proof fn one_piece_is_connected(catalog: Catalog, units: Units, found: [Units]) {
  require are_pieces(catalog, units, found)
  claim (found.size <= 1) == is_connected(catalog, units)

  if found.size == 1 {
    prove every side: Units {
      if is_cut_off(catalog, units, side) {
        every a in units {
          every b in units { side.has(a) == side.has(b) }
        }
      }
    } by {
      stays_on_one_side(catalog, units, found[0], side)
    }
  } else if found.size > 1 {
    prove is_piece(catalog, units, found[0]) and is_piece(catalog, units, found[1])
  }
}

fn piece_around(catalog: Catalog, units: Units, start: Id<Unit>) -> Units {
  require units.has(start)
  claim result.has(start) and is_piece(catalog, units, result)

  piece = graph.reachable([start], unit => neighbors(catalog, units, unit))
  prove every a in piece {
    every b in units {
      if catalog.touches.has(a, b) { piece.has(b) }
    }
  } by {
    prove if catalog.touches.has(a, b) { neighbors(catalog, units, a).has(b) }
  }

  prove every side: Units {
    if is_cut_off(catalog, piece, side) {
      every unit in piece { side.has(unit) == side.has(start) }
    }
  } by {
    search_stays_on_one_side(catalog, piece, start, piece.keys(), side)
  }

  piece
}

fn neighbors(catalog: Catalog, units: Units, unit: Id<Unit>) -> List<Id<Unit>> {
  claim every other: Id<Unit> {
    result.has(other) == (units.has(other) and catalog.touches.has(unit, other))
  }

  catalog.touches.rights_of(unit).filter(other => units.has(other))
}

proof fn search_stays_on_one_side(
  catalog: Catalog,
  units: Units,
  start: Id<Unit>,
  order: [Id<Unit>],
  side: Units,
) {
  require units.has(start), is_cut_off(catalog, units, side)
  require every at, unit in order {
    unit == start
      or (units.has(unit) and any earlier in 0..at { catalog.touches.has(order[earlier], unit) })
  }

  claim every unit in order { units.has(unit) and side.has(unit) == side.has(start) }

  if order.size > 0 {
    search_stays_on_one_side(catalog, units, start, order[..order.size - 1], side)
  }
}

pub proof fn order_is_ignored(catalog: Catalog, units: Units, same: Units) {
  require every unit: Id<Unit> { same.has(unit) == units.has(unit) }
  claim if is_connected(catalog, units) { is_connected(catalog, same) }
}
