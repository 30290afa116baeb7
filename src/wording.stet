// What a reason's words tell the person who reads them. The reports' lines are proved against this,
// so it spells the words out for itself.
import time { Date, DayNumber }
import ./causes {
  Obstacles, closes_a_licensed_day, has_common_day, is_ever_licensed, is_without_past,
  is_granted_in,
}
import ./rights { Entry, Ingredient, Market, Program, any_in_force, in_force, is_licensed, lists }
import ./spans

pub spec fn says_only_for(reason: [u8], names: [Text], ending: [u8]) -> Bool {
  reason == "is only for " + names.join(", ") + ending
}

// The names are all of the places that the license grants, and none takes in this territory.
spec fn are_other_places(names: [Text], entries: [Frozen<Entry>], market: Market) -> Bool {
  not lists(names, market.territory) and every name: Text {
    names.has(name) == any entry in entries { entry.places.has(name) }
  }
}

// The names are all of the outlets that it grants in this territory, and none is this one.
spec fn are_other_outlets(names: [Text], entries: [Frozen<Entry>], market: Market) -> Bool {
  not names.has(market.outlet) and every name: Text {
    names.has(name)
      == any entry in entries { is_granted_in(entry, market) and entry.outlets.has(name) }
  }
}

// The reason is true in this market of the license that has these entries.
pub spec fn is_true_of(reason: Str, entries: [Frozen<Entry>], market: Market) -> Bool {
  opaque
  none_is_here = every entry in entries { not is_granted_in(entry, market) }
  all_are_here = every entry in entries { is_granted_in(entry, market) }
  (any names: List<Text> {
    (says_only_for(reason, names, "") and are_other_places(names, entries, market))
      or (says_only_for(reason, names, if all_are_here { "" } else { " here" })
        and not none_is_here
        and are_other_outlets(names, entries, market))
  })
    or (none_is_here and any entry in entries {
      any place in entry.exceptions {
        reason == "excepts {place}" and lists([place], market.territory)
      }
    })
    or any entry in entries {
      reason == "runs {entry.term}" and in_force(entry, market, entry.term.first)
    }
}

pub spec fn license_name(license: Frozen<Entry>) -> [u8] {
  "license " + license.id.bytes + " from " + license.party.bytes + " for " + license.subject.bytes
}

// These are all of the ingredient's entries that are printed under this name.
pub spec fn is_license(name: Str, entries: [Frozen<Entry>], ingredient: Ingredient) -> Bool {
  entries.size > 0 and every entry: Frozen<Entry> {
    entries.has(entry) == (ingredient.licenses.has(entry) and name.bytes == license_name(entry))
  }
}

// The line gives a reason that's true of all of one license, or says truly that there's none.
pub spec fn is_true_line(line: Str, ingredient: Ingredient, market: Market) -> Bool {
  opaque
  if ingredient.licenses.is_empty() { return line == "{ingredient.name} has no license at all" }
  any name: Text {
    any entries: List<Frozen<Entry>> {
      is_license(name, entries, ingredient) and any reason: Text {
        line == "{name} {reason}" and is_true_of(reason, entries, market)
      }
    }
  }
}

pub spec fn is_about(line: Str, license: Frozen<Entry>) -> Bool {
  opaque
  line.bytes.starts_with(license_name(license) + " ")
}

// Each of the ingredient's licenses has a line. If it has none, it has one itself.
pub spec fn names_all(lines: [Text], ingredient: Ingredient) -> Bool {
  if ingredient.licenses.is_empty() { return lines.has("{ingredient.name} has no license at all") }
  every license in ingredient.licenses {
    any line in lines { is_about(line, license) }
  }
}

spec fn gives_exclusive(line: Str, sold: Frozen<Entry>) -> Bool {
  line == "exclusive {sold.id} sold to {sold.party} for {sold.subject} runs {sold.term}"
}

// Every line is true of one of the obstacles, and no obstacle is left out.
pub spec fn tells_of(lines: [Text], found: Obstacles, market: Market) -> Bool {
  (every line in lines {
    (any ingredient in found.unlicensed { is_true_line(line, ingredient.value, market) })
      or any sold in found.exclusives { gives_exclusive(line, sold) }
  })
    and (every ingredient in found.unlicensed { names_all(lines, ingredient.value) })
    and every sold in found.exclusives {
      any line in lines { gives_exclusive(line, sold) }
    }
}

// The line gives the dates of one of the ingredient's license entries for this market, and that
// hasn't ended before `from`.
pub spec fn gives_dates(
  line: Str,
  ingredient: Ingredient,
  market: Market,
  from: DayNumber,
) -> Bool {
  any entry in ingredient.licenses {
    in_force(entry, market, entry.term.first)
      and from <= entry.term.last
      and line.bytes == license_name(entry) + " runs {entry.term}".bytes
  }
}

// With no date, the words are about the whole calendar.
spec fn says_no_common_day(line: Str, from: DayNumber) -> Bool {
  if from == spans.first_day { return line == "no day has every ingredient licensed" }
  line == "no day from {Date.from_day_number(from)} on has every ingredient licensed"
}

// The lines say truly that no day is licensed, and give all the dates that show it, and no others.
pub spec fn shows_no_common_day(
  lines: [Text],
  program: Program,
  market: Market,
  from: DayNumber,
) -> Bool {
  not has_common_day(program, market, from)
    and (every each in program.ingredients { is_ever_licensed(each.value, market, from) })
    and every line: Text {
      lines.has(line)
        == (says_no_common_day(line, from)
          or any each in program.ingredients { gives_dates(line, each.value, market, from) })
    }
}

// These are just the obstacles that are to blame, and with no others it would still be "never".
pub spec fn close_every_day(
  found: Obstacles,
  program: Program,
  market: Market,
  from: DayNumber,
) -> Bool {
  (every kept in found.unlicensed {
    any whole in program.ingredients {
      not is_ever_licensed(whole.value, market, from)
        and is_without_past(kept.value, whole.value, market, from)
    }
  })
    and (every whole in program.ingredients {
      is_ever_licensed(whole.value, market, from)
        or any kept in found.unlicensed { is_without_past(kept.value, whole.value, market, from) }
    })
    and (every sold: Frozen<Entry> {
      found.exclusives.has(sold) == closes_a_licensed_day(sold, program, market, from)
    })
    and found.unlicensed.size + found.exclusives.size > 0
    and every day: DayNumber {
      if from <= day and is_licensed(program, market, day) {
        any_in_force(found.exclusives, market, day)
      }
    }
}

// The lines name at least one contract or ingredient, and are enough to account for a "never" on
// the days from `from` on.
pub spec fn accounts_for_never(
  lines: [Text],
  program: Program,
  market: Market,
  from: DayNumber,
) -> Bool {
  shows_no_common_day(lines, program, market, from) or any found: Obstacles {
    tells_of(lines, found, market) and close_every_day(found, program, market, from)
  }
}

// The line says that the old check needed `other` as well as `license`. Each party numbers its own
// licenses, so an id with no party is read as that of the license that begins the line.
pub spec fn says_also_needed(line: Str, license: Frozen<Entry>, other: Frozen<Entry>) -> Bool {
  opening = license_name(license) + " runs {license.term}, but the old check also needed ".bytes
  if other.id == license.id and other.party == license.party {
    line.bytes == opening + "{other.id}'s entry for {other.term}".bytes
  } else {
    line.bytes == opening + other.id.bytes + " from " + other.party.bytes
  }
}
