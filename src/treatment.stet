// Sums up what some entries do in a territory, so that two territories can be compared.
import time { DayNumber }
import ./contracts { ContractKey, key_of }
import ./rights { Entry, Market, Territory, any_in_force }

// Gives each position below `count` the first position that has the same key.
fn firsts<K: Key + Copy>(count: Size, key: fn(Size) -> K) -> List<Size> {
  claim result.size == count
  claim every at, first in result { first <= at and key(first) == key(at) }

  var seen = Map<K, Size>(), found = List<Size>()
  for at in 0..count {
    invariant found.size == at

    // Each position that's done has an earlier or equal one with its key.
    invariant every done, first in found { first <= done and key(first) == key(done) }
    invariant every each, first in seen { first < at and key(first) == each }

    found.push(seen.get_or_insert(key(at), at))
  }

  found
}

// Gives each entry the first one that differs from it only in its places and exceptions. Reasons
// are listed in the order in which licenses first appear, so no new one may come between the two.
pub fn twins_among(entries: [Frozen<Entry>]) -> List<Size> {
  claim are_twins(entries, result)

  // Usually the dates alone tell them all apart, and those are much quicker to compare.
  by_dates = firsts(entries.size, at => entries[at].term)
  are_distinct = every at, first in by_dates { first == at }
  if are_distinct { return by_dates }

  var licenses = Set<ContractKey>(), begun = List<Size>()
  for entry in entries {
    licenses.add(key_of(entry))
    begun.push(licenses.size)
  }

  firsts(entries.size, at => {
    entry = entries[at]
    (key_of(entry), entry.outlets, entry.term, begun[at])
  })
}

// What some entries do in one territory, with each entry given by its twin. This has to hold all
// that a report can say there and not elsewhere, since territories that agree on it share an
// answer.
pub data Treatment { granted: List<Size> = [], excepted: List<(Size, Text)> = [] }

pub fn find(entries: [Frozen<Entry>], twins: [Size], territory: Territory) -> Treatment {
  proved require twins.size == entries.size
  claim are_granted(result.granted, entries, twins, territory)

  var found = Treatment {}
  for at, entry in entries {
    if not territory.is_in(entry.places) { continue }
    if entry.exceptions.first_where(place => territory.is_in([place])) is some(place) {
      found.excepted.push((twins[at], place))
    } else {
      found.granted.push(twins[at])
    }
  }

  found
}

// Each entry's twin has the same outlets and dates.
pub spec fn are_twins(entries: [Frozen<Entry>], twins: [Size]) -> Bool {
  twins.size == entries.size and every at, twin in twins {
    twin <= at
      and entries[twin].outlets == entries[at].outlets
      and entries[twin].term == entries[at].term
  }
}

// These are the twins of just the entries that are for the territory.
pub spec fn are_granted(
  granted: [Size],
  entries: [Frozen<Entry>],
  twins: [Size],
  territory: Territory,
) -> Bool {
  entries.size <= twins.size and every twin: Size {
    granted.has(twin) == any at, entry in entries { twins[at] == twin and entry.is_for(territory) }
  }
}

// The entries are in force on the same days in both territories.
pub spec fn are_alike(entries: [Frozen<Entry>], here: Territory, there: Territory) -> Bool {
  every outlet: Text {
    every day: DayNumber {
      any_in_force(entries, Market { territory: here, outlet }, day)
        == any_in_force(entries, Market { territory: there, outlet }, day)
    }
  }
}

pub proof fn same_twins_are_alike(
  granted: [Size],
  entries: [Frozen<Entry>],
  twins: [Size],
  here: Territory,
  there: Territory,
) {
  require are_twins(entries, twins)

  claim if are_granted(granted, entries, twins, here)
      and are_granted(granted, entries, twins, there) {
    are_alike(entries, here, there)
  }
}
