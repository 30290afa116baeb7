// Finds the territories that get the same answers, so that a report works each answer out once.
part zoning_proofs

import time { DayNumber }
import ./reuse
import ./rights {
  Contract, Ingredient, Market, Program, Territory, agree_on_ids, any_in_force, is_cleared, is_used,
}

// Gives each position below `count` the first position that has the same key.
fn firsts<K: Key + Copy>(count: Size, key: fn(Size) -> K) -> List<Size> {
  claim result.size == count
  claim every at, first in result { first <= at and key(first) == key(at) }

  var seen = Map<K, Size>(), found = List<Size>()
  for at in 0..count {
    invariant found.size == at
    invariant every done, first in found { first <= done and key(first) == key(done) }
    invariant every each, first in seen { first < at and key(first) == each }

    found.push(seen.get_or_insert(key(at), at))
  }

  found
}

fn are_all_apart(found: [Size]) -> Bool {
  every at, first in found { first == at }
}

// Gives each entry the first one that differs from it only in its places and exceptions. Reasons
// are listed in the order in which licenses first appear, so no new one may come between the two.
fn twins_among(entries: [Contract]) -> List<Size> {
  claim are_twins(entries, result)

  // Usually the dates alone tell them all apart, and those are much quicker to compare.
  by_dates = firsts(entries.size, at => entries[at].term)
  if are_all_apart(by_dates) { return by_dates }

  var licenses = Set<(Text, Text)>(), begun = List<Size>()
  for entry in entries {
    licenses.add((entry.id, entry.party))
    begun.push(licenses.size)
  }

  firsts(entries.size, at => {
    entry = entries[at]
    (entry.id, entry.party, entry.outlets, entry.term, begun[at])
  })
}

// What some entries do in one territory, with each entry given by its twin. This has to hold all
// that a report can say there and not elsewhere, since territories that agree on it share an
// answer.
data Treatment { granted: List<Size> = [], excepted: List<(Size, Text)> = [] }

fn treatment(entries: [Contract], twins: [Size], territory: Territory) -> Treatment {
  proved require twins.size == entries.size
  claim are_granted(result.granted, entries, twins, territory)

  var found = Treatment {}
  for at, entry in entries {
    if not territory.is_in(entry.places) { continue }
    if entry.exceptions.first_where(place => territory.is_in([place])) is some(place) {
      found.excepted.push((twins[at], place))
    } else {
      found.granted.push(twins[at])
    }
  }

  found
}

// A division gives each territory the position of the first one in its zone. This splits the zones
// whose territories the entries treat differently.
fn split(edit division: List<Size>, entries: [Contract], territories: [Territory]) {
  proved require division.size == territories.size
  claim refines(division, old division) and respects(division, entries, territories)

  if entries.is_empty() or are_all_apart(division) { return }
  twins = twins_among(entries)
  division = firsts(division.size, at => (division[at], treatment(entries, twins, territories[at])))
  prove every a, here in territories {
    every b, there in territories {
      if division[a] == division[b] { are_alike(entries, here, there) }
    }
  } by {
    same_twins_are_alike(treatment(entries, twins, here).granted, entries, twins, here, there)
  }
}

fn split_for(edit division: List<Size>, ingredient: Ingredient, territories: [Territory]) {
  proved require division.size == territories.size
  claim refines(division, old division) and suits(division, ingredient, territories)

  split(edit division, ingredient.licenses, territories)
  split(edit division, ingredient.exclusives, territories)
}

// The positions of some territories that have the same answers for a program, in order.
pub type Zone = List<Int>

fn as_zones(division: [Size]) -> List<Zone> {
  List.filled_by(division.size, at => at).group_by(at => division[at]).values()
}

// Groups the territories that the entries don't tell apart by name. This finds fewer alike than
// comparing their treatments does, but that costs as much as the answers which a plan would save.
pub fn zones_by_name(entries: [Contract], territories: [Territory]) -> List<Zone> {
  named = Set.of(entries.flat_map(entry => entry.places + entry.exceptions))
  as_zones(firsts(territories.size, at => {
    ([territories[at].code] + territories[at].regions).filter(name => named.has(name))
  }))
}

// Finds each program's zones. What the long ingredients that programs share do to them is worked
// out just once, and kept under their ids.
pub type Atlas {
  pub readonly territories: List<Territory>,
  pub readonly programs: ProofOnly<List<Program>>,
  known: Map<Text, List<Size>>,
}
  claim every each: Frozen<Ingredient> {
    if is_used(each, @programs) and @known.get(each.id) is some(division) {
      suits(division, each.value, @territories)
    }
  }

pub fn Atlas.new(territories: [Territory], programs: [Program]) -> Atlas {
  proved require agree_on_ids(programs)
  claim result.territories == territories and result.programs == programs

  var known = Map<Text, List<Size>>()
  for id, ingredient in reuse.long_and_shared(programs) {
    var division = List.filled(territories.size, Size(0))
    split_for(edit division, ingredient.value, territories)
    known[id] = division
  }

  Atlas { territories, programs: proof_only(programs), known }
}

pub fn Atlas.zones(self, program: Program) -> List<Zone> {
  proved require @programs.has(program)

  // No territory is left out, or is given the windows of one that has other rights.
  claim every at in 0..@territories.size {
    any zone in result { zone.has(at) }
  }

  claim every zone in result {
    every at in zone { 0 <= at < @territories.size }
  }

  claim every zone in result {
    every at in zone {
      has_same_days(program, @territories[at], @territories[zone[0]])
    }
  }

  var division = List.filled(@territories.size, Size(0))
  for next, ingredient in program.ingredients {
    invariant division.size == @territories.size
    invariant every done in program.ingredients[..next] {
      suits(division, done.value, @territories)
    }

    if @known.get(ingredient.id) is some(own) {
      division = firsts(division.size, at => (division[at], own[at]))
    } else {
      split_for(edit division, ingredient.value, @territories)
    }
  }

  split(edit division, program.exclusives, @territories)
  as_zones(division)
}
