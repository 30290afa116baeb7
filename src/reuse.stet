// Finds the ingredients whose answers are worth keeping from one program to the next. Thousands of
// episodes may share a theme that has thousands of entries.
import ./rights { Entry, Ingredient, Program, is_used }

fn name_count(entries: [Frozen<Entry>]) -> Int {
  entries.sum(entry => entry.places.size + entry.exceptions.size)
}

// Going through a shorter one again costs too little for it to be worth remembering.
fn is_long(ingredient: Ingredient) -> Bool {
  name_count(ingredient.licenses) + name_count(ingredient.exclusives) >= 32
}

// An ingredient, and the id of the first program that uses it.
pub data Reuse { ingredient: Frozen<Ingredient>, first_program: Text }

// Lists each long ingredient that several of the programs use, under its id.
pub fn long_and_shared(programs: [Program]) -> Map<Text, Reuse> {
  claim every id, each in result {
    each.ingredient.id == id and is_used(each.ingredient, programs)
  }

  var first_programs = Map<Text, Text>(), found = Map<Text, Reuse>()
  for program in programs {
    for ingredient in program.ingredients {
      if found.has(ingredient.id) or not is_long(ingredient.value) { continue }
      first_program = first_programs.get_or_insert(ingredient.id, program.id)
      if first_program != program.id { found[ingredient.id] = Reuse { ingredient, first_program } }
    }
  }

  found
}
