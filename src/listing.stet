// Decides what `windows` lists for a program in one market.
import time { DayNumber }
import ./causes { Edge }
import ./rights { Market, Program, is_cleared }
import ./spans { Span }

// A window that has no end has no `closing`.
pub data Window { days: Span, opening: Edge, closing: Edge? }

pub type Listing =
  | windows(List<Window>)
  | no_window(DayNumber)  // The reasons have to account for the days from this one on.

// If there's said to be no window from some day on, there really is none.
pub spec fn hides_no_day(found: Listing, program: Program, market: Market) -> Bool {
  if found is :no_window(from) {
    every day: DayNumber {
      if from <= day { not is_cleared(program, market, day) }
    }
  }
}

// From `from` on, a day is in a listed window just when it's cleared.
pub spec fn lists_cleared_days(
  found: Listing,
  program: Program,
  market: Market,
  from: DayNumber,
) -> Bool {
  every day: DayNumber {
    if from <= day {
      is_cleared(program, market, day)
        == (found is :windows(listed) and any window in listed { window.days.has(day) })
    }
  }
}

fn explained(program: Program, market: Market, days: Span) -> Window {
  Window {
    days,
    opening: causes.opening(program, market, days),
    closing: if days.last < spans.last_day { causes.closing(program, market, days) } else { none },
  }
}

// Lists the windows that haven't ended before `from`.
pub fn find(program: Program, market: Market, from: DayNumber) -> Listing {
  claim hides_no_day(result, program, market)
  claim lists_cleared_days(result, program, market, from)

  every_window = program.windows(market)
  listed = spans.ending_from(every_window, from)
  if not listed.is_empty() {
    return :windows(listed.map(days => explained(program, market, days)))
  }

  // Where no day has ever had every ingredient licensed, the reasons don't depend on `from`. Any
  // window shows that some day has, which saves working the licensed days out.
  is_dated =
    from > spans.first_day and not (every_window.is_empty() and program.licensed(market).is_empty())
  :no_window(if is_dated { from } else { spans.first_day })
}
