// Finds the territories that get the same answers, so that a report works each answer out once.
import ./rights { Contract, Ingredient, Program, Territory }

// Gives each position below `count` the first position that has the same key.
fn firsts<K: Key + Copy>(count: Size, key: fn(Size) -> K) -> List<Size> {
  var seen = Map<K, Size>(), found = List<Size>()
  for at in 0..count { found.push(seen.get_or_insert(key(at), at)) }
  found
}

// Gives each entry the first one that differs from it only in its places and exceptions. Reasons
// are listed in the order in which licenses first appear, so no new one may come between the two.
fn twins_among(entries: [Contract]) -> List<Size> {
  if entries.size == 1 { return [0] }
  var licenses = Set<(Text, Text)>(), begun = List<Size>()
  for entry in entries {
    licenses.add((entry.id, entry.party))
    begun.push(licenses.size)
  }

  firsts(entries.size, at => {
    entry = entries[at]
    (entry.id, entry.party, entry.outlets, entry.term, begun[at])
  })
}

// What some entries do in one territory, with each entry given by its twin. This has to hold all
// that a report can say there and not elsewhere, since territories that agree on it share an
// answer.
data Treatment { granted: List<Size> = [], excepted: List<(Size, Text)> = [] }

fn treatment(entries: [Contract], twins: [Size], territory: Territory) -> Treatment {
  var found = Treatment {}
  for at, entry in entries {
    if not territory.is_in(entry.places) { continue }
    if entry.exceptions.first_where(place => territory.is_in([place])) is some(place) {
      found.excepted.push((twins[at], place))
    } else {
      found.granted.push(twins[at])
    }
  }

  found
}

// A division gives each territory the position of the first one in its zone. This splits the zones
// whose territories the entries treat differently.
fn split(edit division: List<Size>, entries: [Contract], territories: [Territory]) {
  if entries.is_empty() or every at, first in division { first == at } { return }
  twins = twins_among(entries)
  division = firsts(division.size, at => (division[at], treatment(entries, twins, territories[at])))
}

fn split_for(edit division: List<Size>, ingredient: Ingredient, territories: [Territory]) {
  split(edit division, ingredient.licenses, territories)
  split(edit division, ingredient.exclusives, territories)
}

fn name_count(entries: [Contract]) -> Int {
  entries.sum(entry => entry.places.size + entry.exceptions.size)
}

// Going through a shorter one again costs too little for it to be worth remembering.
fn is_long(ingredient: Ingredient) -> Bool {
  name_count(ingredient.licenses) + name_count(ingredient.exclusives) >= 32
}

// The positions of some territories that have the same answers for a program, in order.
pub type Zone = List<Int>

// Thousands of episodes may share a long ingredient, so this remembers what it has found of each.
pub type Atlas { territories: List<Territory>, divisions: Map<Text, List<Size>> = Map() }

pub fn Atlas.new(territories: [Territory]) -> Atlas { Atlas { territories } }

pub fn Atlas.zones(edit self, program: Program) -> List<Zone> {
  var division = List.filled(@territories.size, Size(0))
  for ingredient in program.ingredients {
    if is_long(ingredient.value) {
      own = @divisions.get_or_insert_by(ingredient.id, () => {
        var found = List.filled(@territories.size, Size(0))
        split_for(edit found, ingredient.value, @territories)
        found
      })

      division = firsts(division.size, at => (division[at], own[at]))
    } else {
      split_for(edit division, ingredient.value, @territories)
    }
  }

  split(edit division, program.exclusives, @territories)
  List.filled_by(division.size, at => at).group_by(at => division[at]).values()
}
