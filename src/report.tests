import ./fixtures { british_tv, contract, french_tv, french_web, ingredient, program, span }

test "a license for somewhere else is named once, though it's listed twice" {
  licenses = [contract("A", 0, 9), contract("A", 20, 29)]
  show =
    program([ingredient(licenses.map(license => Contract { ..license, places: ["EU", "US"] }))])
  expect not_cleared(show, british_tv, 5)
    == "not cleared\n  license A from Tern Films for a clip is only for EU, US\n"
}

test "of several exceptions, a refusal names the one that applies" {
  license = Contract { ..contract("A", 0, 9), exceptions: ["US", "EU", "GB", "JP"] }
  expect shortfall(license, french_tv) == "excepts EU"
  expect shortfall(license, british_tv) == "excepts GB"
}

test "a refusal names all of a license's outlets" {
  license = Contract {
    ..contract("A", 0, 9),
    exceptions: ["US"],
    outlets: ["web", "radio", "disc"],
  }

  expect shortfall(license, french_tv) == "is only for web, radio, disc"
}

test "a license that falls short in several ways is refused for its territory first" {
  license = Contract {
    ..contract("A", 0, 9),
    places: ["EU"],
    exceptions: ["FR", "GB"],
    outlets: ["web"],
  }

  expect shortfall(license, british_tv) == "is only for EU"
  expect shortfall(license, french_tv) == "excepts FR"
}

test "a contract isn't called only for one outlet when another of its entries grants the other" {
  on_tv = Contract { ..contract("A", 0, 30), outlets: ["tv"] }
  on_web = Contract { ..contract("A", 0, 9), outlets: ["web"] }
  expect not_cleared(program([ingredient([on_tv, on_web])]), french_web, 20)
    == "not cleared\n  license A from Tern Films for a clip runs 1970-01-01 to 1970-01-10\n"
}

test "when the old check needed another entry of the same contract, its dates tell them apart" {
  [found] = causes.overlooked(
    program([ingredient([contract("A", 0, 30), contract("A", 0, 9)])]),
    french_tv,
    span(10, 30),
  ) else panic("only the longer entry is running")

  expect overlooked_line(found)
    == "license A from Tern Films for a clip runs 1970-01-01 to 1970-01-31, but the old check also "
      + "needed A's entry for 1970-01-01 to 1970-01-10"
}
