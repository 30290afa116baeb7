import ./fixtures { british_tv, contract, ingredient, program }

test "a license for somewhere else is named once, though it's listed twice" {
  licenses = [contract("A", 0, 9), contract("A", 20, 29)]
  show =
    program([ingredient(licenses.map(license => Contract { ..license, places: ["EU", "US"] }))])
  expect not_cleared(show, british_tv, 5)
    == "not cleared\n  license A from Tern Films for a clip is only for EU, US\n"
}
