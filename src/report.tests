import ./fixtures { british_tv, contract, french_tv, ingredient, program }

test "a license for somewhere else is named once, though it's listed twice" {
  licenses = [contract("A", 0, 9), contract("A", 20, 29)]
  show =
    program([ingredient(licenses.map(license => Contract { ..license, places: ["EU", "US"] }))])
  expect not_cleared(show, british_tv, 5)
    == "not cleared\n  license A from Tern Films for a clip is only for EU, US\n"
}

test "of several exceptions, a refusal names the one that applies" {
  license = Contract { ..contract("A", 0, 9), exceptions: ["US", "EU", "GB", "JP"] }
  expect shortfall(license, french_tv) == "excepts EU"
  expect shortfall(license, british_tv) == "excepts GB"
}

test "a refusal names all of a license's outlets" {
  license = Contract {
    ..contract("A", 0, 9),
    exceptions: ["US"],
    outlets: ["web", "radio", "disc"],
  }

  expect shortfall(license, french_tv) == "is only for web, radio, disc"
}

test "a license that falls short in several ways is refused for its territory first" {
  license = Contract {
    ..contract("A", 0, 9),
    places: ["EU"],
    exceptions: ["FR", "GB"],
    outlets: ["web"],
  }

  expect shortfall(license, british_tv) == "is only for EU"
  expect shortfall(license, french_tv) == "excepts FR"
}
