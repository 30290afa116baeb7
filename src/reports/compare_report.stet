// Lays out what `compare` prints.
import ../catalog { Catalog }
import ../comparison { Difference }
import ../reasons
import ../rights { Market, Program }
import ../spans { Span }
import ../zoning { Atlas }
import ./layout { by_zone, heading, indented }

fn difference_text(difference: Difference, market: Market) -> Text {
  (verb, lines) = match difference.change {
    :opened(licenses) => ("opened", licenses.map(found => reasons.overlooked_line(found)))
    :closed(found) => ("closed", reasons.obstacle_lines(found, market))
  }

  "    {verb} {difference.days}\n{indented(3, lines)}"
}

// Each window counts once for every territory and outlet that it's in.
pub type Totals { programs: Int = 0, changed: Int = 0, opened: Int = 0, closed: Int = 0 }

pub fn Totals.new() -> Totals { Totals {} }

pub fn Totals.summary(self) -> Text {
  "{@changed.with_commas()} of {@programs.with_noun("program", "programs")} changed. Counting each "
    + "territory and outlet, {@opened.with_noun("window", "windows")} opened and "
    + "{@closed.with_commas()} closed.\n"
}

pub fn changes(
  catalog: Catalog,
  atlas: Atlas,
  program: Program,
  before: Span?,
  edit totals: Totals,
) -> Text {
  proved require atlas.territories == catalog.territories and atlas.programs.has(program)
  claim if comparison.differences failed _ { fails }

  text = by_zone(catalog, atlas.zones(program), (market, zone) => {
    found = comparison.differences(program, market, before)
    totals.opened += zone.size * found.count(each => each.change is :opened(_))
    totals.closed += zone.size * found.count(each => each.change is :closed(_))
    found.map(each => difference_text(each, market)).join("")
  })

  totals.programs += 1
  if not text.is_empty() { totals.changed += 1 }

  old_answer = if before is some(window) { "{window}" } else { "never" }
  "{heading(program)}  old answer: {old_answer}\n"
    + if text.is_empty() { "  no change\n" } else { text }
}
