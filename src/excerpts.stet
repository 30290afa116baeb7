// Cuts ingredients down to their entries for one territory, so that `windows` needn't go through
// the others again for each program.
import time { DayNumber }
import ./listing { Listing }
import ./reuse
import ./rights { Entry, Ingredient, Market, Program, Territory, agree_on_ids, is_cleared, is_used }

// The two have the same entries for the territory.
spec fn is_excerpt(kept: Ingredient, whole: Ingredient, territory: Territory) -> Bool {
  every entry: Frozen<Entry> {
    if entry.is_for(territory) {
      kept.licenses.has(entry) == whole.licenses.has(entry)
        and kept.exclusives.has(entry) == whole.exclusives.has(entry)
    }
  }
}

spec fn are_excerpts(
  kept: [Frozen<Ingredient>],
  whole: [Frozen<Ingredient>],
  territory: Territory,
) -> Bool {
  kept.size == whole.size
    and every at, each in kept { is_excerpt(each.value, whole[at].value, territory) }
}

spec fn is_local(local: Program, program: Program, territory: Territory) -> Bool {
  local.exclusives == program.exclusives
    and are_excerpts(local.ingredients, program.ingredients, territory)
}

// Leaving out other territories' entries neither gains nor loses a day.
proof fn excerpts_change_no_day(local: Program, program: Program, market: Market) {
  require is_local(local, program, market.territory)

  claim every day: DayNumber {
    is_cleared(local, market, day) == is_cleared(program, market, day)
  }
}

fn excerpt(whole: Ingredient, territory: Territory) -> Frozen<Ingredient> {
  claim is_excerpt(result.value, whole, territory)

  Frozen.of(Ingredient {
    ..whole,
    licenses: whole.licenses.filter(entry => entry.is_for(territory)),
    exclusives: whole.exclusives.filter(entry => entry.is_for(territory)),
  })
}

// One ingredient's excerpts. The first program to use it goes without, since it may ask about
// territories that no other does.
data Shelf { first_program: Text, excerpts: Map<Territory, Frozen<Ingredient>> = Map() }

// Keeps excerpts under their ingredient's id. Making one takes about as long as an answer, so only
// an ingredient that's long and shared has a shelf.
pub type Excerpts { pub readonly programs: ProofOnly<List<Program>>, shelves: Map<Text, Shelf> }
  claim agree_on_ids(@programs)
  claim every whole: Frozen<Ingredient> {
    if is_used(whole, @programs) and @shelves.get(whole.id) is some(shelf) {
      every territory, kept in shelf.excerpts { is_excerpt(kept.value, whole.value, territory) }
    }
  }

pub fn Excerpts.new(programs: [Program]) -> Excerpts {
  proved require agree_on_ids(programs)
  claim result.programs == programs

  var shelves = Map<Text, Shelf>()
  for id, each in reuse.long_and_shared(programs) {
    shelves[id] = Shelf { first_program: each.first_program }
  }

  Excerpts { programs: proof_only(programs), shelves }
}

fn Excerpts.pays_for(self, program: Program, ingredient: Ingredient) -> Bool {
  @shelves.get(ingredient.id) is some(shelf) and shelf.first_program != program.id
}

fn Excerpts.local_ingredient(
  edit self,
  program: Program,
  whole: Frozen<Ingredient>,
  territory: Territory,
) -> Frozen<Ingredient> {
  proved require is_used(whole, @programs)
  claim is_excerpt(result.value, whole.value, territory)

  if not @pays_for(program, whole.value) { return whole }
  @shelves[whole.id].excerpts.get_or_insert_by(territory, () => excerpt(whole.value, territory))
}

// Returns the program with excerpts in place of its ingredients, or none if that would save
// nothing.
fn Excerpts.local(edit self, program: Program, territory: Territory) -> Program? {
  proved require @programs.has(program)
  claim if result is some(local) { is_local(local, program, territory) }

  if not program.ingredients.any(each => @pays_for(program, each.value)) { return none }
  var ingredients = List<Frozen<Ingredient>>()
  for whole in program.ingredients {
    ingredients.push(@local_ingredient(program, whole, territory))
  }

  Program { ..program, ingredients }
}

// Gives the answer of `listing.find`, from just the entries for the market's territory.
pub fn Excerpts.listing(edit self, program: Program, market: Market, from: DayNumber) -> Listing {
  proved require @programs.has(program)
  claim listing.hides_no_day(result, program, market)
  claim listing.lists_cleared_days(result, program, market, from)

  local = @local(program, market.territory) else return listing.find(program, market, from)
  proof excerpts_change_no_day(local, program, market)
  listing.find(local, market, from)
}
