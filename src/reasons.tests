import ./fixtures { british_tv, contract, french_tv, ingredient, only_in, program, span }
import ./planning { Request }
import ./rights { Entry }

test "of several exceptions, a refusal names the one that applies" {
  license = Entry { ..contract("A", 0, 9), exceptions: ["US", "EU", "GB", "JP"] }
  expect shortfall_words([Frozen.of(license)], french_tv) == ["excepts EU"]
  expect shortfall_words([Frozen.of(license)], british_tv) == ["excepts GB"]
}

test "a refusal names all of a license's outlets" {
  license = Entry { ..contract("A", 0, 9), exceptions: ["US"], outlets: ["web", "radio", "disc"] }

  expect shortfall_words([Frozen.of(license)], french_tv) == ["is only for web, radio, disc"]
}

test "a license that falls short in several ways is refused for its territory first" {
  license = Entry {
    ..contract("A", 0, 9),
    places: ["EU"],
    exceptions: ["FR", "GB"],
    outlets: ["web"],
  }

  expect shortfall_words([Frozen.of(license)], british_tv) == ["is only for EU"]
  expect shortfall_words([Frozen.of(license)], french_tv) == ["excepts FR"]
}

test "when the old check needed another entry of the same contract, its dates tell them apart" {
  [found] = causes.overlooked(
    program([ingredient([contract("A", 0, 30), contract("A", 0, 9)])]),
    french_tv,
    span(10, 30),
  ) else panic("only the longer entry is running")

  expect overlooked_line(found)
    == "license A from Tern Films for a clip runs 1970-01-01 to 1970-01-31, but the old check also "
      + "needed A's entry for 1970-01-01 to 1970-01-10"
}

test "with no common day left, the words give the date, and entries that ended are left out" {
  early = ingredient([contract("A", 0, 3), contract("A", 6, 7)])
  show = program([early, ingredient([contract("B", 0, 4)])])
  expect impasse_lines(show, french_tv, 4) == [
    "no day from 1970-01-05 on has every ingredient licensed",
    "license A from Tern Films for a clip runs 1970-01-07 to 1970-01-08",
    "license B from Tern Films for a clip runs 1970-01-01 to 1970-01-05",
  ]
}

test "a lapsed ingredient gets the entries that ended last here, and the licenses that still run" {
  ended = [contract("old", 0, 8), contract("A", 0, 1), contract("A", 2, 9), contract("tie", 9, 9)]
  elsewhere = [
    only_in("GB", contract("eve", 0, 19)),
    only_in("GB", contract("B", 0, 20)),
    only_in("GB", contract("A", 0, 30)),
  ]
  moved = [contract("C", 0, 0), only_in("GB", contract("C", 25, 30))]
  show = program([ingredient(ended[..] + elsewhere + moved)])
  expect impasse_lines(show, french_tv, 20) == [
    "license A from Tern Films for a clip runs 1970-01-03 to 1970-01-10",
    "license tie from Tern Films for a clip runs 1970-01-10 to 1970-01-10",
    "license B from Tern Films for a clip is only for GB",
    "license C from Tern Films for a clip runs 1970-01-01 to 1970-01-01",
  ]
}

// Returns the ids in the lines for French TV's one gap from day 20 to day 29.
fn bearing(licenses: [Entry]) -> List<Text> {
  clip = ingredient(licenses)
  request = Request { markets: [french_tv], period: span(20, 29), buyer: none }
  [lines] = gap_lines(clip, contracts.by_name(clip), request.gaps(clip, french_tv), french_tv)
    else panic("the licenses leave one gap")
  lines.map(line => "{line.words().get(1) else ""}")
}

test "the nearest licenses here bear on a gap, in a tie and outside the period too" {
  before = [contract("earlier", 0, 8), contract("A", 0, 9), contract("B", 9, 9)]
  after = [contract("later", 41, 50), contract("C", 40, 40)]
  expect bearing(after[..] + before) == ["C", "A", "B"]
}

test "a license for elsewhere bears on a gap only if it runs on one of its days" {
  beside = [
    only_in("GB", contract("tied", 0, 9)),
    only_in("GB", contract("eve", 0, 19)),
    only_in("GB", contract("morrow", 30, 39)),
  ]
  during = [only_in("GB", contract("first", 0, 20)), only_in("GB", contract("last", 29, 39))]
  expect bearing(beside[..] + during + [contract("A", 0, 9)]) == ["first", "last", "A"]
  expect bearing(beside) == ["tied", "eve", "morrow"]
}

test "a license that bears on a gap gets the lines for all of its entries" {
  firsts = [contract("A", 0, 1), contract("B", 2, 3), contract("C", 4, 5)]
  expect bearing(firsts[..] + [only_in("GB", contract("A", 25, 25)), contract("C", 0, 0)])
    == ["A", "C", "C"]
}
