// Lays out what `check` prints.
import time { DayNumber }
import ../causes
import ../reasons
import ../rights { Market, Program }
import ../spans { Span }
import ./layout { indented }

pub fn cleared(window: Span) -> Text { "cleared, in the window {window}\n" }

pub fn not_cleared(program: Program, market: Market, day: DayNumber) -> Text {
  found = causes.obstacles(program, market, Span { first: day, last: day })
  "not cleared\n" + indented(1, reasons.obstacle_lines(found, market))
}
