// The indentation and the headings that all of the reports share.
import ../catalog { Catalog }
import ../rights { Market, Program }
import ../zoning { Zone }

internal type Depth = Int where 1 <= it <= 3

// A contract can be listed more than once, with different terms, so two lines may be the same.
internal fn indented(depth: Depth, lines: [Text]) -> Text {
  margin = "      "[..2 * depth]
  var seen = Set<Text>(), text = ""
  for line in lines {
    if lines.size == 1 or seen.add(line) { text.add("{margin}{line}\n") }
  }

  text
}

internal fn heading(program: Program) -> Text { "{program.id}: {program.title}\n" }

// Heads each market's answer with its outlet and territory. Territories with the same answer share
// a heading, and an empty answer is left out. A zone's first territory answers for all of it.
internal fn by_zone<E>(
  catalog: Catalog,
  zones: [Zone],
  answer: fn(Market, Zone) -> Text fails E,
) -> Text {
  var text = ""
  for outlet in catalog.outlets {
    var groups = Map<Text, List<Int>>()
    for zone in zones {
      body = answer(Market { territory: catalog.territories[zone[0]], outlet }, zone)
      if not body.is_empty() { groups.get_or_insert(body, []).extend(zone) }
    }

    for body, positions in groups {
      codes = positions.sorted().map(at => catalog.territories[at].code[..])
      text.add("  {outlet} in {codes.join(", ")}\n{body}")
    }
  }

  text
}
