// Lays out the reports.
import time { DayNumber }
import ./catalog { Catalog }
import ./causes { Edge }
import ./comparison { Difference }
import ./listing { Listing, Window }
import ./planning { Release, Request, Use }
import ./reasons { exclusive_name, license_name }
import ./rights { Market, Program }
import ./spans { Span }
import ./zoning { Atlas, Zone }

type Depth = Int where 1 <= it <= 3

// A contract can be listed more than once, with different terms, so two lines may be the same.
fn indented(depth: Depth, lines: [Text]) -> Text {
  margin = "      "[..2 * depth]
  var seen = Set<Text>(), text = ""
  for line in lines {
    if lines.size == 1 or seen.add(line) { text.add("{margin}{line}\n") }
  }

  text
}

fn heading(program: Program) -> Text { "{program.id}: {program.title}\n" }

// Heads each market's answer with its outlet and territory. Territories with the same answer share
// a heading, and an empty answer is left out. A zone's first territory answers for all of it.
fn by_zone<E>(catalog: Catalog, zones: [Zone], answer: fn(Market, Zone) -> Text fails E) -> Text {
  var text = ""
  for outlet in catalog.outlets {
    var groups = Map<Text, List<Int>>()
    for zone in zones {
      body = answer(Market { territory: catalog.territories[zone[0]], outlet }, zone)
      if not body.is_empty() { groups.get_or_insert(body, []).extend(zone) }
    }

    for body, positions in groups {
      codes = positions.sorted().map(at => catalog.territories[at].code[..])
      text.add("  {outlet} in {codes.join(", ")}\n{body}")
    }
  }

  text
}

fn edge_text(edge: Edge, of_license: Str, of_exclusive: Str) -> Text {
  var lines = edge.licenses.map(license => "{of_license} {license_name(license)}")
  for sold in edge.exclusives { lines.push("{of_exclusive} {exclusive_name(sold)}") }
  indented(3, lines)
}

fn window_text(window: Window) -> Text {
  var text = "    {window.days}\n"
  text.add(edge_text(window.opening, "opens with", "opens after"))
  if window.closing is some(edge) { text.add(edge_text(edge, "closes with", "closes before")) }
  text
}

fn listing_text(found: Listing, program: Program, market: Market) -> Text {
  proved require listing.hides_no_day(found, program, market)

  match found {
    :windows(listed) => listed.map(window => window_text(window)).join("")
    :no_window(from) => "    never\n" + indented(3, reasons.impasse_lines(program, market, from))
  }
}

pub fn windows(catalog: Catalog, edit atlas: Atlas, program: Program, from: DayNumber) -> Text {
  proved require atlas.territories == catalog.territories and atlas.programs.has(program)

  zones = atlas.zones(program)
  heading(program) + by_zone(catalog, zones, (market, _) => {
    listing_text(atlas.listing(program, market, from), program, market)
  })
}

pub fn not_cleared(program: Program, market: Market, day: DayNumber) -> Text {
  found = causes.obstacles(program, market, Span { first: day, last: day })
  "not cleared\n" + indented(1, reasons.obstacle_lines(found, market))
}

fn difference_text(difference: Difference, market: Market) -> Text {
  (verb, lines) = match difference.change {
    :opened(licenses) => ("opened", licenses.map(found => reasons.overlooked_line(found)))
    :closed(found) => ("closed", reasons.obstacle_lines(found, market))
  }

  "    {verb} {difference.days}\n{indented(3, lines)}"
}

// Each window counts once for every territory and outlet that it's in.
pub type Totals { programs: Int = 0, changed: Int = 0, opened: Int = 0, closed: Int = 0 }

pub fn Totals.new() -> Totals { Totals {} }

pub fn Totals.summary(self) -> Text {
  "{@changed.with_commas()} of {@programs.with_noun("program", "programs")} changed. Counting each "
    + "territory and outlet, {@opened.with_noun("window", "windows")} opened and "
    + "{@closed.with_commas()} closed.\n"
}

pub fn changes(
  catalog: Catalog,
  edit atlas: Atlas,
  program: Program,
  before: Span?,
  edit totals: Totals,
) -> Text {
  proved require atlas.territories == catalog.territories and atlas.programs.has(program)
  claim if comparison.differences failed _ { fails }

  text = by_zone(catalog, atlas.zones(program), (market, zone) => {
    found = comparison.differences(program, market, before)
    totals.opened += zone.size * found.count(each => each.change is :opened(_))
    totals.closed += zone.size * found.count(each => each.change is :closed(_))
    found.map(each => difference_text(each, market)).join("")
  })

  totals.programs += 1
  if not text.is_empty() { totals.changed += 1 }

  old_answer = if before is some(window) { "{window}" } else { "never" }
  "{heading(program)}  old answer: {old_answer}\n"
    + if text.is_empty() { "  no change\n" } else { text }
}

pub fn outlook(program: Program, cleared: [Span], period: Span) -> Text {
  heading(program) + match cleared {
    [] => "  no day is cleared everywhere\n"
    [days] if days == period => "  cleared throughout\n"
    else => indented(1, cleared.map(days => "cleared everywhere {days}"))
  }
}

pub fn to_license(catalog: Catalog, request: Request, use: Use) -> Text {
  ingredient = use.ingredient.value
  licenses = reasons.by_license(ingredient)
  zones = zoning.zones_by_name(ingredient.licenses, catalog.territories)
  body = by_zone(catalog, zones, (market, _) => {
    gaps = request.gaps(ingredient, market)
    var text = ""
    for at, lines in reasons.gap_lines(ingredient, licenses, gaps, market) {
      text.add("    {gaps[at].days}\n{indented(3, lines)}")
    }

    text
  })

  "to license: {ingredient.name} ({use.programs.join(", ")})\n{body}"
}

pub fn to_release(catalog: Catalog, request: Request, release: Release) -> Text {
  zones = zoning.zones_by_name(release.entries, catalog.territories)
  body = by_zone(catalog, zones, (market, _) => {
    request.closed(release.entries, market).map(days => "    {days}\n").join("")
  })

  "to release: {exclusive_name(release.entries[0])} ({release.programs.join(", ")})\n{body}"
}

pub fn plan_summary(ready: Size, programs: Size, ingredients: Size, exclusives: Size) -> Text {
  "{ready.with_commas()} of {programs.with_noun("program", "programs")} cleared throughout. "
    + "{ingredients.with_noun("ingredient", "ingredients")} to license and "
    + "{exclusives.with_noun("exclusive", "exclusives")} to release.\n"
}
