import ./fixtures { contract, four_territories, ingredient, only_in, program }
import ./rights { Grant }

fn zones(show: Program) -> List<Zone> {
  var atlas = Atlas(four_territories, [show])
  atlas.zones(show)
}

test "territories share a zone until a license or an exclusive tells them apart" {
  worldwide = contract("A", 0, 9)
  european = only_in("EU", contract("B", 0, 9))
  expect zones(program([ingredient([worldwide])])) == [[0, 1, 2, 3]]
  expect zones(
    each(
      program([ingredient([worldwide, european])]),
      program([ingredient([worldwide], [european])]),
      program([ingredient([worldwide])], [european]),
      program([ingredient([Grant { ..worldwide, exceptions: ["EU"] }])]),
    )
  ) == [[0, 3], [1, 2]]
}

test "entries that differ only in their territories don't tell those apart" {
  rows = ["GB", "FR", "US"].map(code => only_in(code, contract("A", 0, 9)))
  expect zones(program([ingredient(rows + [only_in("DE", contract("A", 0, 8))])]))
    == [[0, 1, 3], [2]]
}

test "what's remembered of a long ingredient carries nothing else over to the next program" {
  theme = ingredient(List.filled(40, only_in("EU", contract("A", 0, 9))))
  other = Ingredient {
    ..ingredient(List.filled(40, only_in("US", contract("B", 0, 9)))),
    id: "other",
  }

  shows = [
    program([other, theme], [only_in("FR", contract("X", 0, 9))]),
    program([theme]),
    program([other]),
  ]
  var atlas = Atlas(four_territories, shows)
  expect atlas.zones(shows[0]) == [[0], [1], [2], [3]]
  expect atlas.zones(shows[1]) == [[0, 3], [1, 2]]
  expect atlas.zones(shows[2]) == [[0, 1, 2], [3]]
}
