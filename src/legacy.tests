// These tests call the real Python.

fn date(text: Str) -> time.Date { time.Date.parse(text) else panic("that's not a date") }
fn term(start: Str, end: Str) -> Term { Term { start: date(start), end: date(end) } }
fn endless(start: Str) -> Term { Term { start: date(start), end: none } }

test "it takes the latest start and the earliest end" {
  contracts = [term("2027-01-01", "2027-12-31"), term("2027-03-01", "2029-12-31")]
  expect Legacy.availability(contracts) == :ok(term("2027-03-01", "2027-12-31"))
}

test "contracts that share one day give that day" {
  contracts = [term("2027-01-01", "2027-03-01"), term("2027-03-01", "2029-12-31")]
  expect Legacy.availability(contracts) == :ok(term("2027-03-01", "2027-03-01"))
}

test "it overlooks a renewal" {
  contracts = [term("2027-01-01", "2027-12-31"), term("2028-01-01", "2028-12-31")]
  expect Legacy.availability(contracts) is :ok(none)
}

test "the window has no end only if no contract has one" {
  expect Legacy.availability([endless("2027-01-01"), endless("2020-01-01")])
    == :ok(endless("2027-01-01"))
  expect Legacy.availability([endless("2027-01-01"), term("2020-01-01", "2030-01-01")])
    == :ok(term("2027-01-01", "2030-01-01"))
}

test "a program with no contracts has no window" { expect Legacy.availability([]) is :ok(none) }
