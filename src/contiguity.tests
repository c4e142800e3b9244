// Returns the pieces of some units, in a catalog of units that are numbered from 0 to 4.
fn pieces_among(members: [Int], touches: [(Int, Int)]) -> List<List<Int>> {
  var catalog = Catalog.new()
  ids = List.filled_by(5, n => catalog.add(Unit { name: "{n}", population: n }))
  for (a, b) in touches { catalog.add_touch(ids[a], ids[b]) }
  pieces(catalog, Set.of(members.map(n => ids[n])))
    .map(piece => piece.map(id => Int(catalog.units.at(id).population)).sorted())
}

test "a chain is one piece, whichever way its touches are listed" {
  expect pieces_among([3, 0, 1, 2], [(0, 1), (2, 1), (2, 3)]) == [[0, 1, 2, 3]]
}

test "a path through another district's unit doesn't connect" {
  expect pieces_among([0, 1, 3, 4], [(0, 1), (1, 2), (2, 3), (4, 4)]) == [[0, 1], [3], [4]]
}

test "one unit is one piece, and no units are none" {
  expect pieces_among([2], []) == [[2]]
  expect pieces_among([], [(0, 1)]).is_empty()
}
