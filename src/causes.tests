import ./fixtures { contract, french_tv, ingredient, program, span }
import ./rights { Entry }

fn ids(entries: [Frozen<Entry>]) -> List<Text> { entries.map(each => each.id) }
fn named(found: Edge) -> List<Text> { ids(found.licenses + found.exclusives) }

test "a window is opened by the last license to start, and closed by the first to end" {
  show = program([ingredient([contract("A", 0, 20)]), ingredient([contract("B", 10, 30)])])
  expect named(opening(show, french_tv, span(10, 20))) == ["B"]
  expect named(closing(show, french_tv, span(10, 20))) == ["A"]
}

test "an exclusive closes one window and opens the next" {
  show = program([ingredient([contract("A", 0, 30)])], [contract("X", 10, 19)])
  expect named(closing(show, french_tv, span(0, 9))) == ["X"]
  expect named(opening(show, french_tv, span(20, 30))) == ["X"]
}

test "in a tie all are named, but not a license that was renewed or one for elsewhere" {
  renewed = ingredient([contract("A", 0, 9), contract("A2", 10, 20)])
  british = Entry { ..contract("G", 0, 9), places: ["GB"] }
  show = program([renewed, ingredient([contract("B", 0, 9), british], [contract("Y", 10, 11)])])
  expect named(opening(show, french_tv, span(0, 9))) == ["A", "B"]
  expect named(closing(show, french_tv, span(0, 9))) == ["B", "Y"]
}

test "ingredients with no license here are blamed for a never, before dates and exclusives" {
  british = Frozen.of(ingredient([Entry { ..contract("G", 0, 9), places: ["GB"] }]))
  bare = Frozen.of(ingredient([]))
  early = ingredient([contract("A", 0, 9)])
  late = ingredient([contract("B", 10, 19)])
  show = program([british.value, early, late, bare.value], [contract("X", 0, 19)])
  expect impasse(show, french_tv, spans.first_day) == :unlicensed([british, bare])
}

test "licenses that miss each other by a day are blamed before exclusives" {
  parts = [ingredient([contract("A", 0, 9)]), ingredient([contract("B", 10, 19)])]
  expect impasse(program(parts, [contract("X", 0, 19)]), french_tv, spans.first_day)
    == :no_common_day
}

test "an exclusive is blamed only if it closes a day that's licensed here" {
  lapsing = ingredient([contract("A", 10, 19), contract("B", 30, 39)], [contract("all", 0, 50)])
  show = program(
    [lapsing],
    [
      contract("before", 0, 9),
      contract("first day", 0, 10),
      contract("between", 20, 29),
      contract("last day", 39, 50),
      contract("after", 40, 50),
      Entry { ..contract("elsewhere", 0, 50), places: ["GB"] },
    ],
  )

  :sold(found) = impasse(show, french_tv, spans.first_day) else panic("some days are licensed")
  expect ids(found) == ["first day", "last day", "all"]
}

test "from a given day, what's to blame changes as each contract ends" {
  early = ingredient([contract("A", 0, 19), contract("A2", 30, 39)])
  late = ingredient([contract("B", 0, 29), contract("B2", 40, 49)])
  show = program([early, late], [contract("X", 5, 9), contract("Y", 10, 50)])
  expect impasse(show, french_tv, 9) is :sold(both) and ids(both) == ["X", "Y"]
  expect impasse(show, french_tv, each(10, 19)) is :sold(one) and ids(one) == ["Y"]
  expect impasse(show, french_tv, each(20, 39)) == :no_common_day
  expect impasse(show, french_tv, each(40, 49)) == :unlicensed([Frozen.of(early)])
  expect impasse(show, french_tv, 50) == :unlicensed(show.ingredients)
}

test "an exclusive that still runs isn't blamed for the licensed days that it closed earlier" {
  lapsing = ingredient([contract("A", 0, 9), contract("B", 30, 39)])
  show = program([lapsing], [contract("X", 5, 29), contract("Y", 30, 39)])
  expect impasse(show, french_tv, 10) is :sold(found) and ids(found) == ["Y"]
}
