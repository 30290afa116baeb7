import ./fixtures { british_tv, contract, french_tv, french_web, ingredient, program, span }

test "a program is cleared only while every ingredient is" {
  show = program([ingredient([contract("A", 0, 20)]), ingredient([contract("B", 10, 30)])])
  expect show.windows(french_tv) == [span(10, 20)]
}

test "an ingredient with no license closes everything" {
  expect program([ingredient([contract("A", 0, 20)]), ingredient([])]).windows(french_tv) == []
}

test "a renewal on the next day leaves no gap, and a late one does" {
  licenses = [contract("late", 22, 30), contract("renewal", 11, 20), contract("first", 0, 10)]
  expect program([ingredient(licenses)]).windows(french_tv) == [span(0, 20), span(22, 30)]
}

test "a license covers only its own territories and outlets" {
  license = Entry { ..contract("A", 0, 9), places: ["EU"], outlets: ["tv"] }
  show = program([ingredient([license])])
  expect show.windows(french_tv) == [span(0, 9)]
  expect show.windows(french_web) == [] and show.windows(british_tv) == []
}

test "an exception limits its own contract, and no other" {
  worldwide = Entry { ..contract("A", 0, 9), exceptions: ["EU"] }
  french = Entry { ..contract("B", 5, 6), places: ["FR"] }
  show = program([ingredient([worldwide, french])])
  expect show.windows(british_tv) == [span(0, 9)]
  expect show.windows(french_tv) == [span(5, 6)]
}

test "exclusives on the program and on an ingredient are subtracted where they apply" {
  french = Entry { ..contract("X", 5, 9), places: ["FR"] }
  show = program([ingredient([contract("A", 0, 30)], [contract("Y", 20, 20)])], [french])
  expect show.windows(french_tv) == [span(0, 4), span(10, 19), span(21, 30)]
  expect show.windows(british_tv) == [span(0, 19), span(21, 30)]
}
