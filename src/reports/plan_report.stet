// Lays out what `plan` prints.
import ../catalog { Catalog }
import ../contracts { exclusive_name }
import ../planning { Release, Request, Use }
import ../reasons
import ../rights { Program }
import ../spans { Span }
import ../zoning
import ./layout { by_zone, heading, indented }

pub fn outlook(program: Program, cleared: [Span], period: Span) -> Text {
  heading(program) + match cleared {
    [] => "  no day is cleared everywhere\n"
    [days] if days == period => "  cleared throughout\n"
    else => indented(1, cleared.map(days => "cleared everywhere {days}"))
  }
}

pub fn to_license(catalog: Catalog, request: Request, use: Use) -> Text {
  ingredient = use.ingredient.value
  licenses = contracts.by_name(ingredient)
  zones = zoning.zones_by_name(ingredient.licenses, catalog.territories)
  body = by_zone(catalog, zones, (market, _) => {
    gaps = request.gaps(ingredient, market)
    var text = ""
    for at, lines in reasons.gap_lines(ingredient, licenses, gaps, market) {
      text.add("    {gaps[at].days}\n{indented(3, lines)}")
    }

    text
  })

  "to license: {ingredient.name} ({use.programs.join(", ")})\n{body}"
}

pub fn to_release(catalog: Catalog, request: Request, release: Release) -> Text {
  zones = zoning.zones_by_name(release.entries, catalog.territories)
  body = by_zone(catalog, zones, (market, _) => {
    request.closed(release.entries, market).map(days => "    {days}\n").join("")
  })

  "to release: {exclusive_name(release.entries[0])} ({release.programs.join(", ")})\n{body}"
}

pub fn summary(ready: Size, programs: Size, ingredients: Size, exclusives: Size) -> Text {
  "{ready.with_commas()} of {programs.with_noun("program", "programs")} cleared throughout. "
    + "{ingredients.with_noun("ingredient", "ingredients")} to license and "
    + "{exclusives.with_noun("exclusive", "exclusives")} to release.\n"
}
