// Puts the answers into words.
import time { Date, DayNumber }
import ./catalog { Catalog }
import ./causes { Edge, Obstacles, Overlooked }
import ./comparison { Difference }
import ./planning { Gap, Release, Request, Use }
import ./rights { Contract, Ingredient, Market, Program }
import ./spans { Span }
import ./wording
import ./zoning { Atlas, Zone }

type Depth = Int where 1 <= it <= 3

// A contract can be listed more than once, with different terms, so two lines may be the same.
fn indented(depth: Depth, lines: [Text]) -> Text {
  margin = "      "[..2 * depth]
  var seen = Set<Text>(), text = ""
  for line in lines {
    if lines.size == 1 or seen.add(line) { text.add("{margin}{line}\n") }
  }

  text
}

fn license_name(license: Contract) -> Text {
  claim result.bytes == wording.license_name(license)

  "license {license.id} from {license.party} for {license.subject}"
}

fn exclusive_name(sold: Contract) -> Text {
  "exclusive {sold.id} sold to {sold.party} for {sold.subject}"
}

fn heading(program: Program) -> Text { "{program.id}: {program.title}\n" }

// Heads each market's answer with its outlet and territory. Territories with the same answer share
// a heading, and an empty answer is left out. A zone's first territory answers for all of it.
fn by_zone<E>(catalog: Catalog, zones: [Zone], answer: fn(Market, Zone) -> Text fails E) -> Text {
  var text = ""
  for outlet in catalog.outlets {
    var groups = Map<Text, List<Int>>()
    for zone in zones {
      body = answer(Market { territory: catalog.territories[zone[0]], outlet }, zone)
      if not body.is_empty() { groups.get_or_insert(body, []).extend(zone) }
    }

    for body, positions in groups {
      codes = positions.sorted().map(at => catalog.territories[at].code[..])
      text.add("  {outlet} in {codes.join(", ")}\n{body}")
    }
  }

  text
}

fn by_market(catalog: Catalog, answer: fn(Market) -> Text) -> Text {
  each_alone: List<Zone> = List.filled_by(catalog.territories.size, at => [at])
  by_zone(catalog, each_alone, (market, _) => answer(market))
}

fn edge_text(edge: Edge, of_license: Str, of_exclusive: Str) -> Text {
  var lines = edge.licenses.map(license => "{of_license} {license_name(license)}")
  for sold in edge.exclusives { lines.push("{of_exclusive} {exclusive_name(sold)}") }
  indented(3, lines)
}

// `local` is the program, perhaps without entries for other territories. Only a "never" needs
// those.
fn market_windows(program: Program, local: Program, market: Market, from: DayNumber) -> Text {
  proved require zoning.is_local(local, program, market.territory)

  proof zoning.excerpts_change_no_day(local, program, market)
  every_window = local.windows(market)
  listed = spans.ending_from(every_window, from)
  if listed.is_empty() {
    // Where no day has ever had every ingredient licensed, the reasons don't depend on `from`. Any
    // window shows that some day has, which saves working the licensed days out.
    is_dated =
      from > spans.first_day and not (every_window.is_empty() and local.licensed(market).is_empty())
    lines = impasse_lines(program, market, if is_dated { from } else { spans.first_day })
    return "    never\n" + indented(3, lines)
  }

  var text = ""
  for window in listed {
    text.add("    {window}\n")
    text.add(edge_text(causes.opening(local, market, window), "opens with", "opens after"))
    if window.last < spans.last_day {
      text.add(edge_text(causes.closing(local, market, window), "closes with", "closes before"))
    }
  }

  text
}

pub fn windows(catalog: Catalog, edit atlas: Atlas, program: Program, from: DayNumber) -> Text {
  proved require atlas.territories == catalog.territories and atlas.programs.has(program)

  zones = atlas.zones(program)
  heading(program) + by_zone(catalog, zones, (market, _) => {
    local = atlas.local(program, market.territory)
      else return market_windows(program, program, market, from)
    market_windows(program, local, market, from)
  })
}

fn only_for(names: [Text]) -> Text {
  claim any listed: List<Text> {
    wording.says_only_for(result, listed, "")
      and every name: Text { listed.has(name) == names.has(name) }
  }

  "is only for {Set.of(names).keys().join(", ")}"
}

fn reasons(entries: [Contract], market: Market) -> List<Text> {
  claim result.size > 0
  claim every reason in result { wording.is_true_of(reason, entries, market) }

  match causes.shortfall(entries, market) {
    :other_territories(places) => [only_for(places)]
    :excepted(place) => ["excepts {place}"]
    :other_outlets(outlets) if entries.all(entry => entry.is_for(market.territory)) => [
      only_for(outlets),
    ]
    :other_outlets(outlets) => ["{only_for(outlets)} here"]
    :other_days(terms) => terms.map(term => "runs {term}")
  }
}

// Gathers the entries of each license under its name, in the order in which the names first appear.
fn by_license(ingredient: Ingredient) -> Map<Text, List<Contract>> {
  claim every name, entries in result { wording.is_license(name, entries, ingredient) }
  claim every license in ingredient.licenses { result.has(license_name(license)) }

  ingredient.licenses.group_by(license => license_name(license))
}

fn license_lines(name: Str, entries: [Contract], market: Market) -> List<Text> {
  reasons(entries, market).map(reason => "{name} {reason}")
}

fn unlicensed_lines(ingredient: Ingredient, market: Market) -> List<Text> {
  claim every line in result { wording.is_true_line(line, ingredient, market) }
  claim wording.names_all(result, ingredient)

  if ingredient.licenses.is_empty() { return ["{ingredient.name} has no license at all"] }
  var lines = List<Text>()
  licenses = by_license(ingredient)
  for name, entries in licenses {
    invariant every line in lines { wording.is_true_line(line, ingredient, market) }
    invariant every license in ingredient.licenses {
      _rest.has(license_name(license)) or any line in lines { wording.is_about(line, license) }
    }

    own = license_lines(name, entries, market)
    prove every line in own { wording.is_true_line(line, ingredient, market) }
    prove every license in ingredient.licenses {
      if license_name(license) == name { wording.is_about(own[0], license) }
    }

    lines.append(own)
  }

  lines
}

fn obstacle_lines(found: Obstacles, market: Market) -> List<Text> {
  claim wording.tells_of(result, found, market)

  found.unlicensed.flat_map(ingredient => unlicensed_lines(ingredient.value, market))
    + found.exclusives.map(sold => "{exclusive_name(sold)} runs {sold.term}")
}

// Puts each license's entries together, in the place of its first.
fn in_license_order(entries: [Contract]) -> List<Contract> {
  claim every entry: Contract { result.has(entry) == entries.has(entry) }

  licenses = entries.group_by(entry => license_name(entry))
  prove every entry in entries {
    licenses.get(license_name(entry)) is some(own) and own.has(entry)
  }

  licenses.values().flat_map(own => own)
}

// Gives the dates of each license entry for this market that hasn't ended before `from`, in the
// order that `check` would.
fn running_lines(ingredient: Ingredient, market: Market, from: DayNumber) -> List<Text> {
  claim every line: Text {
    result.has(line) == wording.gives_dates(line, ingredient, market, from)
  }

  current = ingredient.licenses.filter(entry => from <= entry.term.last)
  entries = in_license_order(current).filter(entry => entry.reaches(market))
  prove every entry: Contract {
    entries.has(entry)
      == (ingredient.licenses.has(entry) and from <= entry.term.last and entry.reaches(market))
  }

  entries.map(entry => "{license_name(entry)} runs {entry.term}")
}

fn no_common_day_line(from: DayNumber) -> Text {
  if from == spans.first_day { return "no day has every ingredient licensed" }
  "no day from {Date.from_day_number(from)} on has every ingredient licensed"
}

fn impasse_lines(program: Program, market: Market, from: DayNumber) -> List<Text> {
  proved require every day: DayNumber {
    if from <= day { not rights.is_cleared(program, market, day) }
  }

  claim wording.accounts_for_never(result, program, market, from)

  match causes.impasse(program, market, from) {
    :unlicensed(found) => {
      unlicensed = found.map(each => causes.without_past(each, market, from))
      prove every at, whole in found {
        causes.is_without_past(unlicensed[at].value, whole.value, market, from)
      }

      blamed = Obstacles { unlicensed, exclusives: [] }
      prove wording.close_every_day(blamed, program, market, from)
      obstacle_lines(blamed, market)
    }
    :no_common_day => {
      lines = [no_common_day_line(from)]
        + program.ingredients.flat_map(ingredient => running_lines(ingredient.value, market, from))
      prove wording.shows_no_common_day(lines, program, market, from)
      lines
    }
    :sold(exclusives) => {
      blamed = Obstacles { unlicensed: [], exclusives }
      prove wording.close_every_day(blamed, program, market, from)
      obstacle_lines(blamed, market)
    }
  }
}

pub fn not_cleared(program: Program, market: Market, day: DayNumber) -> Text {
  found = causes.obstacles(program, market, Span { first: day, last: day })
  "not cleared\n" + indented(1, obstacle_lines(found, market))
}

fn overlooked_line(found: Overlooked) -> Text {
  claim wording.says_also_needed(result, found.license, found.other)

  Overlooked { license, other } = found
  needed = if other.id == license.id and other.party == license.party {
    "{other.id}'s entry for {other.term}"
  } else {
    "{other.id} from {other.party}"
  }

  "{license_name(license)} runs {license.term}, but the old check also needed {needed}"
}

fn difference_text(difference: Difference, market: Market) -> Text {
  (verb, lines) = match difference.change {
    :opened(licenses) => ("opened", licenses.map(found => overlooked_line(found)))
    :closed(found) => ("closed", obstacle_lines(found, market))
  }

  "    {verb} {difference.days}\n{indented(3, lines)}"
}

// Each window counts once for every territory and outlet that it's in.
pub type Totals { programs: Int = 0, changed: Int = 0, opened: Int = 0, closed: Int = 0 }

pub fn Totals.new() -> Totals { Totals {} }

pub fn Totals.summary(self) -> Text {
  "{@changed.with_commas()} of {@programs.with_noun("program", "programs")} changed. Counting each "
    + "territory and outlet, {@opened.with_noun("window", "windows")} opened and "
    + "{@closed.with_commas()} closed.\n"
}

pub fn changes(
  catalog: Catalog,
  edit atlas: Atlas,
  program: Program,
  before: Span?,
  edit totals: Totals,
) -> Text {
  proved require atlas.territories == catalog.territories and atlas.programs.has(program)
  claim if comparison.differences failed _ { fails }

  text = by_zone(catalog, atlas.zones(program), (market, zone) => {
    found = comparison.differences(program, market, before)
    totals.opened += zone.size * found.count(each => each.change is :opened(_))
    totals.closed += zone.size * found.count(each => each.change is :closed(_))
    found.map(each => difference_text(each, market)).join("")
  })

  totals.programs += 1
  if not text.is_empty() { totals.changed += 1 }

  old_answer = if before is some(window) { "{window}" } else { "never" }
  "{heading(program)}  old answer: {old_answer}\n"
    + if text.is_empty() { "  no change\n" } else { text }
}

pub fn outlook(program: Program, cleared: [Span], period: Span) -> Text {
  heading(program) + match cleared {
    [] => "  no day is cleared everywhere\n"
    [days] if days == period => "  cleared throughout\n"
    else => indented(1, cleared.map(days => "cleared everywhere {days}"))
  }
}

spec fn are_true(groups: [List<Text>], ingredient: Ingredient, market: Market) -> Bool {
  every lines in groups {
    every line in lines { wording.is_true_line(line, ingredient, market) }
  }
}

// Gives each gap `check`'s lines for the licenses that bear on it, or for all of them if none does.
fn gap_lines(
  ingredient: Ingredient,
  licenses: Map<Text, List<Contract>>,
  gaps: [Gap],
  market: Market,
) -> List<List<Text>> {
  proved require every name, entries in licenses { wording.is_license(name, entries, ingredient) }
  claim result.size == gaps.size
  claim are_true(result, ingredient, market)

  var lines = List.filled(gaps.size, List<Text>())
  for name, entries in licenses {
    invariant lines.size == gaps.size and are_true(lines, ingredient, market)

    positions = planning.borne_on(entries, gaps, market)
    if positions.is_empty() { continue }
    own = license_lines(name, entries, market)
    prove every line in own { wording.is_true_line(line, ingredient, market) }
    for at in positions {
      invariant lines.size == gaps.size and are_true(lines, ingredient, market)

      lines[at].extend(own)
    }
  }

  lines.map(each => if each.is_empty() { unlicensed_lines(ingredient, market) } else { each })
}

pub fn to_license(catalog: Catalog, request: Request, use: Use) -> Text {
  ingredient = use.ingredient.value
  licenses = by_license(ingredient)

  // Licenses tell territories apart only by the places that they name, so most answers are the same
  // as an earlier one, and aren't written again.
  named = Set.of(ingredient.licenses.flat_map(entry => entry.places + entry.exceptions))
  var answers = Map<(Text, List<Text>), Text>()
  "to license: {ingredient.name} ({use.programs.join(", ")})\n" + by_market(catalog, market => {
    names = ([market.territory.code] + market.territory.regions).filter(name => named.has(name))
    answers.get_or_insert_by((market.outlet, names), () => {
      gaps = request.gaps(ingredient, market)
      var text = ""
      for at, lines in gap_lines(ingredient, licenses, gaps, market) {
        text.add("    {gaps[at].days}\n{indented(3, lines)}")
      }

      text
    })
  })
}

pub fn to_release(catalog: Catalog, request: Request, release: Release) -> Text {
  "to release: {exclusive_name(release.entries[0])} ({release.programs.join(", ")})\n"
    + by_market(catalog, market => {
      request.closed(release.entries, market).map(days => "    {days}\n").join("")
    })
}

pub fn plan_summary(ready: Size, programs: Size, ingredients: Size, exclusives: Size) -> Text {
  "{ready.with_commas()} of {programs.with_noun("program", "programs")} cleared throughout. "
    + "{ingredients.with_noun("ingredient", "ingredients")} to license and "
    + "{exclusives.with_noun("exclusive", "exclusives")} to release.\n"
}
