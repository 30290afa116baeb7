import ./fixtures { contract, ingredient, program }

test "an ingredient is worth keeping only if it's long and a second program uses it" {
  entries = List.filled(32, contract("A", 0, 9))
  theme = Ingredient { ..ingredient(entries), id: "theme" }
  reel = Ingredient { ..ingredient(entries), id: "reel" }
  sting = Ingredient { ..ingredient(entries[1..]), id: "sting" }
  shows = [program([reel, sting, theme]), Program { ..program([theme, sting]), id: "q" }]
  expect long_and_shared(shows).values()
    == [Reuse { ingredient: Frozen.of(theme), first_program: "p" }]
}
