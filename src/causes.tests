import ./fixtures { contract, french_tv, ingredient, program, span }
import ./rights { Grant }

fn ids(contracts: [Contract]) -> List<Text> { contracts.map(each => each.id) }
fn named(found: Edge) -> List<Text> { ids(found.licenses + found.exclusives) }

test "a window is opened by the last license to start, and closed by the first to end" {
  show = program([ingredient([contract("A", 0, 20)]), ingredient([contract("B", 10, 30)])])
  expect named(opening(show, french_tv, span(10, 20))) == ["B"]
  expect named(closing(show, french_tv, span(10, 20))) == ["A"]
}

test "an exclusive closes one window and opens the next" {
  show = program([ingredient([contract("A", 0, 30)])], [contract("X", 10, 19)])
  expect named(closing(show, french_tv, span(0, 9))) == ["X"]
  expect named(opening(show, french_tv, span(20, 30))) == ["X"]
}

test "in a tie all are named, but not a license that was renewed or one for elsewhere" {
  renewed = ingredient([contract("A", 0, 9), contract("A2", 10, 20)])
  british = Grant { ..contract("G", 0, 9), places: ["GB"] }
  show = program([renewed, ingredient([contract("B", 0, 9), british], [contract("Y", 10, 11)])])
  expect named(opening(show, french_tv, span(0, 9))) == ["A", "B"]
  expect named(closing(show, french_tv, span(0, 9))) == ["B", "Y"]
}
