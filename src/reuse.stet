// Finds the ingredients whose answers are worth keeping from one program to the next. Thousands of
// episodes may share a theme that has thousands of entries.
import ./rights { Entry, Ingredient, Program, is_used }

fn name_count(entries: [Frozen<Entry>]) -> Int {
  entries.sum(entry => entry.places.size + entry.exceptions.size)
}

// Going through a shorter one again costs too little for it to be worth remembering.
fn is_long(ingredient: Ingredient) -> Bool {
  name_count(ingredient.licenses) + name_count(ingredient.exclusives) >= 32
}

// Lists each long ingredient that several of the programs use, under its id.
pub fn long_and_shared(programs: [Program]) -> Map<Text, Frozen<Ingredient>> {
  claim every id, ingredient in result { ingredient.id == id and is_used(ingredient, programs) }

  var seen = Set<Text>(), found = Map<Text, Frozen<Ingredient>>()
  for program in programs {
    for ingredient in program.ingredients {
      if found.has(ingredient.id) or not is_long(ingredient.value) { continue }
      if not seen.add(ingredient.id) { found[ingredient.id] = ingredient }
    }
  }

  found
}
