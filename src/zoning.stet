// Groups the territories that get the same answers, so that a report works each answer out once.
part zoning_proofs

import time { DayNumber }
import ./reuse
import ./rights { Entry, Ingredient, Market, Program, Territory, agree_on_ids, is_cleared, is_used }
import ./treatment { are_alike }

// The positions of some territories that have the same answers, in order.
pub type Zone = List<Int>

fn one_zone(territories: [Territory]) -> List<Zone> {
  claim covers(result, territories)

  [List.filled_by(territories.size, at => at)]
}

fn parts_of<K: Key + Copy>(take zone: Zone, key: fn(Int) -> K) -> List<Zone> {
  claim every at: Int { is_zoned(at, result) == (old zone).has(at) }
  claim every a: Int {
    every b: Int {
      if are_together(a, b, result) { key(a) == key(b) }
    }
  }

  // A key may be slow to work out, and a lone territory doesn't need one.
  if zone.size == 1 { return [zone] }
  groups = zone.group_by(at => key(at))
  prove every at in zone {
    any _, own in groups { own.has(at) }
  }

  prove every common, own in groups {
    every at in own { zone.has(at) and key(at) == common }
  }

  groups.values()
}

// Splits each zone into the parts whose territories have the same key.
fn split_by<K: Key + Copy>(take zones: List<Zone>, key: fn(Int) -> K) -> List<Zone> {
  claim refines(result, old zones)
  claim every a: Int {
    every b: Int {
      if are_together(a, b, result) { key(a) == key(b) }
    }
  }

  var parts = List<Zone>()
  for next, zone in take zones {
    invariant refines(parts, (old zones)[..next])
    invariant every a: Int {
      every b: Int {
        if are_together(a, b, parts) { key(a) == key(b) }
      }
    }

    parts.append(parts_of(zone, key))
  }

  parts
}

// Splits the zones whose territories the entries treat differently.
fn split(take zones: List<Zone>, entries: [Frozen<Entry>], territories: [Territory]) -> List<Zone> {
  proved require covers(zones, territories)
  claim refines(result, old zones) and respects(result, entries, territories)

  if entries.is_empty() or zones.all(zone => zone.size == 1) { return zones }
  twins = treatment.twins_among(entries)
  parts = split_by(zones, at => treatment.find(entries, twins, territories[at]))
  prove every a, here in territories {
    every b, there in territories {
      if are_together(a, b, parts) { are_alike(entries, here, there) }
    }
  } by {
    treatment.same_twins_are_alike(
      treatment.find(entries, twins, here).granted,
      entries,
      twins,
      here,
      there,
    )
  }

  parts
}

fn split_for(
  take zones: List<Zone>,
  ingredient: Ingredient,
  territories: [Territory],
) -> List<Zone> {
  proved require covers(zones, territories)
  claim refines(result, old zones) and suits(result, ingredient, territories)

  split(split(zones, ingredient.licenses, territories), ingredient.exclusives, territories)
}

// Splits the zones wherever a border between two of `others` runs through one.
fn split_along(take zones: List<Zone>, others: [Zone], territories: [Territory]) -> List<Zone> {
  proved require covers(zones, territories) and covers(others, territories)
  claim refines(result, old zones) and refines(result, others)

  var homes = List.filled(territories.size, 0)
  for home, other in others {
    for next, position in other {
      invariant every at, found in homes {
        if is_zoned(at, others[..home]) or other[..next].has(at) {
          0 <= found < others.size and others[found].has(at)
        }
      }

      homes[position] = home
    }
  }

  split_by(zones, at => homes[at])
}

// Groups the territories that the entries don't tell apart by name. This finds fewer alike than
// `split` does, but that costs as much as the answers which it would save a plan.
pub fn zones_by_name(entries: [Frozen<Entry>], territories: [Territory]) -> List<Zone> {
  named = Set.of(entries.flat_map(entry => entry.places + entry.exceptions))
  split_by(one_zone(territories), at => {
    ([territories[at].code] + territories[at].regions).filter(name => named.has(name))
  })
}

// Finds each program's zones. Those of a long ingredient that programs share are worked out just
// once, and kept under its id.
pub type Atlas {
  pub readonly territories: List<Territory>,
  pub readonly programs: ProofOnly<List<Program>>,
  known: Map<Text, List<Zone>>,
}
  claim every each: Frozen<Ingredient> {
    if is_used(each, @programs) and @known.get(each.id) is some(zones) {
      suits(zones, each.value, @territories)
    }
  }

pub fn Atlas.new(territories: [Territory], programs: [Program]) -> Atlas {
  proved require agree_on_ids(programs)
  claim result.territories == territories and result.programs == programs

  var known = Map<Text, List<Zone>>()
  for id, each in reuse.long_and_shared(programs) {
    known[id] = split_for(one_zone(territories), each.ingredient.value, territories)
  }

  Atlas { territories, programs: proof_only(programs), known }
}

// The zones are in the order of their first territories, which is the order of a report's headings.
pub fn Atlas.zones(self, program: Program) -> List<Zone> {
  proved require @programs.has(program)

  // No territory is left out, or is given the windows of one that has other rights.
  claim covers(result, @territories)
  claim every a, here in @territories {
    every b, there in @territories {
      if are_together(a, b, result) { has_same_days(program, here, there) }
    }
  }

  var zones = one_zone(@territories)
  for next, ingredient in program.ingredients {
    invariant every done in program.ingredients[..next] { suits(zones, done.value, @territories) }

    zones = if @known.get(ingredient.id) is some(own) {
      split_along(zones, own, @territories)
    } else {
      split_for(zones, ingredient.value, @territories)
    }
  }

  zones = split(zones, program.exclusives, @territories)
  zones.sort_by_int(zone => zone[0])
  zones
}
