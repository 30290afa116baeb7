import ./fixtures { contract, frozen, ingredient }

test "an id or a party alone doesn't make two entries one contract" {
  first = contract("1", 0, 9)
  entries = [first, contract("2", 0, 9), Entry { ..first, party: "Gull" }, contract("1", 20, 29)]
  expect keys_of(frozen(entries)).size == 3
  expect by_name(ingredient(entries)).size == 3
}

test "two contracts may be printed under one name" {
  entries = [
    Entry { ..contract("1 from A", 0, 9), party: "B" },
    Entry { ..contract("1", 0, 9), party: "A from B" },
  ]
  expect keys_of(frozen(entries)).size == 2
  expect by_name(ingredient(entries)).keys() == ["license 1 from A from B for a clip"]
}
