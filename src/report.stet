// Puts the answers into words.
import ./catalog { Catalog }
import ./causes { Edge }
import ./rights { Contract, Market, Program }
import ./spans

// A contract can be listed more than once, with different terms, so two lines may be the same.
fn indented(depth: Size, lines: [Text]) -> Text {
  Set.of(lines).keys().map(line => "{"  ".repeat(depth)}{line}\n").join("")
}

fn license_name(license: Contract) -> Text {
  "license {license.id} from {license.party} for {license.subject}"
}

fn exclusive_name(sold: Contract) -> Text {
  "exclusive {sold.id} sold to {sold.party} for {sold.subject}"
}

// Heads each market's answer with its outlet and territory. Territories with the same answer share
// a heading, and an empty answer is left out.
fn by_market<E>(catalog: Catalog, answer: fn(Market) -> Text fails E) -> Text {
  var text = ""
  for outlet in catalog.outlets {
    var groups = Map<Text, List<Text>>()
    for territory in catalog.territories {
      body = answer(Market { territory, outlet })
      if not body.is_empty() { groups.get_or_insert(body, []).push(territory.code) }
    }

    for body, codes in groups { text.add("  {outlet} in {codes.join(", ")}\n{body}") }
  }

  text
}

fn edge_text(edge: Edge, of_license: Str, of_exclusive: Str) -> Text {
  indented(3, edge.licenses.map(license => "{of_license} {license_name(license)}"))
    + indented(3, edge.exclusives.map(sold => "{of_exclusive} {exclusive_name(sold)}"))
}

fn market_windows(program: Program, market: Market) -> Text {
  var text = ""
  for window in program.windows(market) {
    text.add("    {window}\n")
    text.add(edge_text(causes.opening(program, market, window), "opens with", "opens after"))
    if window.last < spans.last_day {
      text.add(edge_text(causes.closing(program, market, window), "closes with", "closes before"))
    }
  }

  if text.is_empty() { "    never\n" } else { text }
}

pub fn windows(catalog: Catalog, program: Program) -> Text {
  "{program.id}: {program.title}\n" + by_market(catalog, market => market_windows(program, market))
}
