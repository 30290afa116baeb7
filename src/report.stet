// Puts the answers into words.
import time { DayNumber }
import ./catalog { Catalog }
import ./causes { Edge, Obstacles, Overlooked }
import ./comparison { Difference }
import ./rights { Contract, Ingredient, Market, Program, lists }
import ./spans { Span }

// A contract can be listed more than once, with different terms, so two lines may be the same.
fn indented(depth: Size, lines: [Text]) -> Text {
  Set.of(lines).keys().map(line => "{"  ".repeat(depth)}{line}\n").join("")
}

fn license_name(license: Contract) -> Text {
  "license {license.id} from {license.party} for {license.subject}"
}

fn exclusive_name(sold: Contract) -> Text {
  "exclusive {sold.id} sold to {sold.party} for {sold.subject}"
}

fn heading(program: Program) -> Text { "{program.id}: {program.title}\n" }

// Heads each market's answer with its outlet and territory. Territories with the same answer share
// a heading, and an empty answer is left out.
fn by_market<E>(catalog: Catalog, answer: fn(Market) -> Text fails E) -> Text {
  var text = ""
  for outlet in catalog.outlets {
    var groups = Map<Text, List<Text>>()
    for territory in catalog.territories {
      body = answer(Market { territory, outlet })
      if not body.is_empty() { groups.get_or_insert(body, []).push(territory.code) }
    }

    for body, codes in groups { text.add("  {outlet} in {codes.join(", ")}\n{body}") }
  }

  text
}

fn edge_text(edge: Edge, of_license: Str, of_exclusive: Str) -> Text {
  indented(3, edge.licenses.map(license => "{of_license} {license_name(license)}"))
    + indented(3, edge.exclusives.map(sold => "{of_exclusive} {exclusive_name(sold)}"))
}

fn market_windows(program: Program, market: Market) -> Text {
  var text = ""
  for window in program.windows(market) {
    text.add("    {window}\n")
    text.add(edge_text(causes.opening(program, market, window), "opens with", "opens after"))
    if window.last < spans.last_day {
      text.add(edge_text(causes.closing(program, market, window), "closes with", "closes before"))
    }
  }

  if text.is_empty() { "    never\n" } else { text }
}

pub fn windows(catalog: Catalog, program: Program) -> Text {
  heading(program) + by_market(catalog, market => market_windows(program, market))
}

fn only_for(names: [Text]) -> Text { "is only for {names.join(", ")}" }

// Says why a license leaves its ingredient uncovered in this market.
fn shortfall(license: Contract, market: Market) -> Text {
  // The reason is a true one, and the dates are blamed only if nothing else is wrong.
  claim (not lists(license.places, market.territory) and result == only_for(license.places))
    or (any place in license.exceptions {
      lists([place], market.territory) and result == "excepts {place}"
    })
    or (not license.outlets.has(market.outlet) and result == only_for(license.outlets))
    or (rights.in_force(license, market, license.term.first) and result == "runs {license.term}")

  territory = market.territory
  if not territory.is_in(license.places) { return only_for(license.places) }
  if license.exceptions.first_where(place => territory.is_in([place])) is some(place) {
    return "excepts {place}"
  }

  if not license.outlets.has(market.outlet) { return only_for(license.outlets) }
  "runs {license.term}"
}

fn unlicensed_lines(ingredient: Ingredient, market: Market) -> List<Text> {
  if ingredient.licenses.is_empty() { return ["{ingredient.name} has no license at all"] }
  ingredient.licenses.map(license => "{license_name(license)} {shortfall(license, market)}")
}

fn obstacle_lines(found: Obstacles, market: Market) -> List<Text> {
  found.unlicensed.flat_map(ingredient => unlicensed_lines(ingredient.value, market))
    + found.exclusives.map(sold => "{exclusive_name(sold)} runs {sold.term}")
}

pub fn not_cleared(program: Program, market: Market, day: DayNumber) -> Text {
  found = causes.obstacles(program, market, Span { first: day, last: day })
  "not cleared\n" + indented(1, obstacle_lines(found, market))
}

fn overlooked_line(found: Overlooked) -> Text {
  "{license_name(found.license)} runs {found.license.term}"
    + ", but the old check also needed {found.other.id}"
}

fn difference_text(difference: Difference, market: Market) -> Text {
  (verb, lines) = match difference.change {
    :opened(licenses) => ("opened", licenses.map(found => overlooked_line(found)))
    :closed(found) => ("closed", obstacle_lines(found, market))
  }

  "    {verb} {difference.days}\n{indented(3, lines)}"
}

// Each window counts once for every territory and outlet that it's in.
pub type Totals { programs: Int = 0, changed: Int = 0, opened: Int = 0, closed: Int = 0 }

pub fn Totals.new() -> Totals { Totals {} }

pub fn Totals.summary(self) -> Text {
  "{@changed} of {@programs.with_noun("program", "programs")} changed. Counting each territory and "
    + "outlet, {@opened.with_noun("window", "windows")} opened and {@closed} closed.\n"
}

pub fn changes(catalog: Catalog, program: Program, before: Span?, edit totals: Totals) -> Text {
  text = by_market(catalog, market => {
    found = comparison.differences(program, market, before)
    totals.opened += found.count(each => each.change is :opened(_))
    totals.closed += found.count(each => each.change is :closed(_))
    found.map(each => difference_text(each, market)).join("")
  })

  totals.programs += 1
  if not text.is_empty() { totals.changed += 1 }

  old_answer = if before is some(window) { "{window}" } else { "never" }
  "{heading(program)}  old answer: {old_answer}\n"
    + if text.is_empty() { "  no change\n" } else { text }
}
