// Puts each reason into one line of words. The lines are proved against wording.stet, and the
// reports only lay them out.
import time { Date, DayNumber }
import ./causes { Obstacles, Overlooked }
import ./contracts { exclusive_name, key_of, license_name }
import ./planning { Gap }
import ./rights { Entry, Ingredient, Market, Program }
import ./spans
import ./wording

fn only_for(names: [Text]) -> Text {
  claim any listed: List<Text> {
    wording.says_only_for(result, listed, "")
      and every name: Text { listed.has(name) == names.has(name) }
  }

  "is only for {Set.of(names).keys().join(", ")}"
}

fn shortfall_words(entries: [Frozen<Entry>], market: Market) -> List<Text> {
  claim result.size > 0
  claim every reason in result { wording.is_true_of(reason, entries, market) }

  match causes.shortfall(entries, market) {
    :other_territories(places) => [only_for(places)]
    :excepted(place) => ["excepts {place}"]
    :other_outlets(outlets) if entries.all(entry => entry.is_for(market.territory)) => [
      only_for(outlets),
    ]
    :other_outlets(outlets) => ["{only_for(outlets)} here"]
    :other_days(terms) => terms.map(term => "runs {term}")
  }
}

fn license_lines(name: Str, entries: [Frozen<Entry>], market: Market) -> List<Text> {
  shortfall_words(entries, market).map(reason => "{name} {reason}")
}

fn unlicensed_lines(ingredient: Ingredient, market: Market) -> List<Text> {
  claim every line in result { wording.is_true_line(line, ingredient, market) }
  claim wording.names_all(result, ingredient)

  if ingredient.licenses.is_empty() { return ["{ingredient.name} has no license at all"] }
  var lines = List<Text>()
  licenses = contracts.by_name(ingredient)
  for name, entries in licenses {
    invariant every line in lines { wording.is_true_line(line, ingredient, market) }
    invariant every license in ingredient.licenses {
      _rest.has(license_name(license)) or any line in lines { wording.is_about(line, license) }
    }

    own = license_lines(name, entries, market)
    prove every line in own { wording.is_true_line(line, ingredient, market) }
    prove every license in ingredient.licenses {
      if license_name(license) == name { wording.is_about(own[0], license) }
    }

    lines.append(own)
  }

  lines
}

pub fn obstacle_lines(found: Obstacles, market: Market) -> List<Text> {
  claim wording.tells_of(result, found, market)

  found.unlicensed.flat_map(ingredient => unlicensed_lines(ingredient.value, market))
    + found.exclusives.map(sold => "{exclusive_name(sold)} runs {sold.term}")
}

// Gives the dates of each license entry for this market that hasn't ended before `from`, in the
// order that `check` would.
fn running_lines(ingredient: Ingredient, market: Market, from: DayNumber) -> List<Text> {
  claim every line: Text {
    result.has(line) == wording.gives_dates(line, ingredient, market, from)
  }

  current = ingredient.licenses.filter(entry => from <= entry.term.last)
  entries = contracts.in_name_order(current).filter(entry => entry.reaches(market))
  prove every entry: Frozen<Entry> {
    entries.has(entry)
      == (ingredient.licenses.has(entry) and from <= entry.term.last and entry.reaches(market))
  }

  entries.map(entry => "{license_name(entry)} runs {entry.term}")
}

fn no_common_day_line(from: DayNumber) -> Text {
  if from == spans.first_day { return "no day has every ingredient licensed" }
  "no day from {Date.from_day_number(from)} on has every ingredient licensed"
}

pub fn impasse_lines(program: Program, market: Market, from: DayNumber) -> List<Text> {
  proved require every day: DayNumber {
    if from <= day { not rights.is_cleared(program, market, day) }
  }

  claim wording.accounts_for_never(result, program, market, from)

  match causes.impasse(program, market, from) {
    :unlicensed(found) => {
      unlicensed = found.map(each => causes.without_past(each, market, from))
      prove every at, whole in found {
        causes.is_without_past(unlicensed[at].value, whole.value, market, from)
      }

      blamed = Obstacles { unlicensed, exclusives: [] }
      prove wording.close_every_day(blamed, program, market, from)
      obstacle_lines(blamed, market)
    }
    :no_common_day => {
      lines = [no_common_day_line(from)]
        + program.ingredients.flat_map(ingredient => running_lines(ingredient.value, market, from))
      prove wording.shows_no_common_day(lines, program, market, from)
      lines
    }
    :sold(exclusives) => {
      blamed = Obstacles { unlicensed: [], exclusives }
      prove wording.close_every_day(blamed, program, market, from)
      obstacle_lines(blamed, market)
    }
  }
}

pub fn overlooked_line(found: Overlooked) -> Text {
  claim wording.says_also_needed(result, found.license, found.other)

  Overlooked { license, other } = found
  needed = if key_of(other) == key_of(license) {
    "{other.id}'s entry for {other.term}"
  } else {
    "{other.id} from {other.party}"
  }

  "{license_name(license)} runs {license.term}, but the old check also needed {needed}"
}

spec fn are_true(groups: [List<Text>], ingredient: Ingredient, market: Market) -> Bool {
  every lines in groups {
    every line in lines { wording.is_true_line(line, ingredient, market) }
  }
}

// Gives each gap `check`'s lines for the licenses that bear on it, or for all of them if none does.
pub fn gap_lines(
  ingredient: Ingredient,
  licenses: Map<Text, List<Frozen<Entry>>>,
  gaps: [Gap],
  market: Market,
) -> List<List<Text>> {
  proved require every name, entries in licenses { wording.is_license(name, entries, ingredient) }
  claim result.size == gaps.size
  claim are_true(result, ingredient, market)

  var lines = List.filled(gaps.size, List<Text>())
  for name, entries in licenses {
    invariant lines.size == gaps.size and are_true(lines, ingredient, market)

    positions = planning.borne_on(entries, gaps, market)
    if positions.is_empty() { continue }
    own = license_lines(name, entries, market)
    prove every line in own { wording.is_true_line(line, ingredient, market) }
    for at in positions {
      invariant lines.size == gaps.size and are_true(lines, ingredient, market)

      lines[at].extend(own)
    }
  }

  lines.map(each => if each.is_empty() { unlicensed_lines(ingredient, market) } else { each })
}
