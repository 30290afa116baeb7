// These tests call the real Python, except where they set its answer.
import glue
import ./fixtures { british_tv, contract, french_tv, ingredient, program, span }
import ./rights { Entry }

fn compared(show: Program, market: Market) -> List<(Span, Text)> {
  differences(show, market, old_window(show)).map(difference => {
    words = match difference.change {
      :opened(found) => found.map(each => "opened by {each.license.id} despite {each.other.id}")
      :closed(found) => found.unlicensed.map(each => "closed for {each.name}")
        + found.exclusives.map(sold => "closed by {sold.id}")
    }

    (difference.days, words.join(", "))
  })
}

test "with one license for each ingredient, the answers agree" {
  show = program([ingredient([contract("A", 0, 20)]), ingredient([contract("B", 10, 30)])])
  expect old_window(show) == span(10, 20)
  expect compared(show, french_tv) == []
}

test "a license with no end comes back with none" {
  show = program([ingredient([contract("A", 0, spans.last_day)])])
  expect old_window(show) == span(0, spans.last_day)
}

test "the first and the last dates that a catalog can have get through Python" {
  year_one = -719_162
  days = each(
    span(year_one, year_one),
    span(year_one, spans.last_day - 1),
    span(spans.last_day, spans.last_day),
  )
  expect old_window(program([ingredient([contract("A", days.first, days.last)])])) == days
}

test "a renewal opens days, and an ingredient with one license isn't blamed" {
  renewed = ingredient([contract("A", 0, 9), contract("A2", 10, 20)])
  expect compared(program([renewed, ingredient([contract("B", 0, 30)])]), french_tv)
    == [(span(0, 20), "opened by A despite A2, opened by A2 despite A")]
}

test "a short license for somewhere else no longer shortens the window" {
  british = Entry { ..contract("G", 0, 9), places: ["GB"] }
  expect compared(program([ingredient([british, contract("A", 0, 30)])]), french_tv)
    == [(span(10, 30), "opened by A despite G")]
}

test "of three licenses, the one that the old check needed is one that wasn't running" {
  licenses = [contract("long", 0, 30), contract("longer", 0, 40), contract("short", 0, 9)]
  expect compared(program([ingredient(licenses)]), french_tv)
    == [(span(10, 40), "opened by long despite short, opened by longer despite long")]

  renewed = [
    contract("A", 0, 20),
    contract("A2", 0, 25),
    contract("A3", 10, 20),
    contract("A4", 0, 30),
  ]
  expect compared(program([ingredient(renewed)]), french_tv) == [
    (span(0, 9), "opened by A despite A3, opened by A2 despite A3, opened by A4 despite A3"),
    (span(21, 30), "opened by A2 despite A, opened by A4 despite A"),
  ]
}

test "an exception closes the window only where it applies" {
  show = program([ingredient([Entry { ..contract("A", 0, 9), exceptions: ["EU"] }])])
  expect compared(show, french_tv) == [(span(0, 9), "closed for a clip")]
  expect compared(show, british_tv) == []
}

test "opened and closed days come in order" {
  renewed = ingredient([contract("A", 0, 20), contract("A2", 10, 30)])
  expect compared(program([renewed], [contract("X", 15, 25)]), french_tv) == [
    (span(0, 9), "opened by A despite A2"),
    (span(15, 20), "closed by X"),
    (span(26, 30), "opened by A2 despite A"),
  ]
}

type Broken {}

Broken is Legacy {
  fn availability(self, _contracts: [Term]) -> Legacy.availability {
    :failed(glue.LibraryError { message: "oops" })
  }
}

test "a failure or a senseless answer from Python is reported" with Legacy = Broken {} {
  show = program([ingredient([contract("A", 0, 9)])])
  expect compared(show, french_tv) fails Trouble { message: "it failed: oops" }

  Legacy.availability.answer_next(:ok(Term {
    start: Date.from_day_number(1),
    end: Date.from_day_number(0),
  }))

  expect compared(show, french_tv) fails Trouble { message: "its window ends before it starts" }

  Legacy.availability.answer_next(:ok(none))
  expect compared(show, french_tv) fails Trouble {
    message: "no contract explains why it refused 1970-01-01 to 1970-01-10",
  }
}
