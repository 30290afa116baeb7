// Lays out what `windows` prints.
import time { DayNumber }
import ../catalog { Catalog }
import ../causes { Edge }
import ../contracts { exclusive_name, license_name }
import ../excerpts { Excerpts }
import ../listing { Listing, Window }
import ../reasons
import ../rights { Market, Program }
import ../zoning { Atlas }
import ./layout { by_zone, heading, indented }

fn edge_text(edge: Edge, of_license: Str, of_exclusive: Str) -> Text {
  var lines = edge.licenses.map(license => "{of_license} {license_name(license)}")
  for sold in edge.exclusives { lines.push("{of_exclusive} {exclusive_name(sold)}") }
  indented(3, lines)
}

fn window_text(window: Window) -> Text {
  var text = "    {window.days}\n"
  text.add(edge_text(window.opening, "opens with", "opens after"))
  if window.closing is some(edge) { text.add(edge_text(edge, "closes with", "closes before")) }
  text
}

fn listing_text(found: Listing, program: Program, market: Market) -> Text {
  proved require listing.hides_no_day(found, program, market)

  match found {
    :windows(listed) => listed.map(window => window_text(window)).join("")
    :no_window(from) => "    never\n" + indented(3, reasons.impasse_lines(program, market, from))
  }
}

pub fn program_text(
  catalog: Catalog,
  atlas: Atlas,
  edit cache: Excerpts,
  program: Program,
  from: DayNumber,
) -> Text {
  proved require atlas.territories == catalog.territories and atlas.programs.has(program)
  proved require cache.programs.has(program)

  heading(program) + by_zone(catalog, atlas.zones(program), (market, _) => {
    listing_text(cache.listing(program, market, from), program, market)
  })
}
