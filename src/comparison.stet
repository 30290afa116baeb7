// Compares the old function's window with the new ones.
import tasks
import time { Date, DayNumber }
import ./causes { Obstacles, Overlooked }
import ./legacy { Legacy, Term }
import ./rights { Market, Program, is_cleared }
import ./spans { Span }

// The old function failed, or didn't answer as it's known to.
pub data Trouble { message: Text }

fn as_term(days: Span) -> Term {
  claim is_same_term(result, days)

  Term {
    start: Date.from_day_number(days.first),
    end: if days.last == spans.last_day { none } else { Date.from_day_number(days.last) },
  }
}

spec fn is_same_term(term: Term, days: Span) -> Bool {
  term.start == Date.from_day_number(days.first)
    and if term.end is some(end) {
      end == Date.from_day_number(days.last)
    } else {
      days.last == spans.last_day
    }
}

// The call panics if Python's process is lost or its answer doesn't fit, so it gets its own task.
fn ask(terms: [Term]) -> Term? {
  // Without a pause, a development build warns that the work before this held up the new task.
  _ = tasks.sleep(0s)
  reply = tasks.isolated(() => Legacy.availability(terms)) catch _ { :malformed }
  match reply {
    :ok(answer) => answer
    :failed(e) => fail Trouble { message: "it failed: {e.message}" }
    else => fail Trouble { message: "it crashed, or its answer isn't a window" }
  }
}

// Asks Python. Its one window stands for every territory and outlet.
pub fn old_window(program: Program) -> Span? {
  // Python is given the term of every license, and no other.
  claim before Legacy.availability(given) {
    every ingredient in program.ingredients {
      every license in ingredient.licenses {
        any term in given { is_same_term(term, license.term) }
      }
    }
  }

  claim before Legacy.availability(given) {
    every term in given {
      any ingredient in program.ingredients {
        any license in ingredient.licenses { is_same_term(term, license.term) }
      }
    }
  }

  // Its answer is passed on as it was given.
  claim if succeeds {
    any Legacy.availability(_) returned :ok(reply) {
      if reply is some(term) {
        result is some(days) and is_same_term(term, days)
      } else {
        result is none
      }
    }
  }

  terms = program.ingredients.flat_map(each => each.licenses.map(license => as_term(license.term)))
  window = try ask(terms)
  first = window.start.day_number()
  last = if window.end is some(end) { end.day_number() } else { spans.last_day }
  if last < first { fail Trouble { message: "its window ends before it starts" } }
  Span { first, last }
}

// What the new answer does to some days, and why.
pub type Change = opened(List<Overlooked>) | closed(Obstacles)
pub data Difference { days: Span, change: Change }

spec fn is_in_window(window: Span?, day: Int) -> Bool { window is some(days) and days.has(day) }

spec fn is_explained(change: Change) -> Bool {
  match change {
    :opened(licenses) => licenses.size > 0
    :closed(found) => found.unlicensed.size + found.exclusives.size > 0
  }
}

// What the old function is known to do.
spec fn allows_whenever_all_run(window: Span?, program: Program) -> Bool {
  every day: DayNumber {
    is_in_window(window, day)
      or program.ingredients.any(each => each.licenses.any(license => not license.term.has(day)))
  }
}

// Returns the days on which the program's windows differ from `before`, in order.
pub fn differences(program: Program, market: Market, before: Span?) -> List<Difference> {
  claim if succeeds {
    every day: DayNumber {
      (any each in result { each.days.has(day) and each.change is :opened(_) })
        == (is_cleared(program, market, day) and not is_in_window(before, day))
    }
  }

  claim if succeeds {
    every day: DayNumber {
      (any each in result { each.days.has(day) and each.change is :closed(_) })
        == (is_in_window(before, day) and not is_cleared(program, market, day))
    }
  }

  claim if succeeds {
    every each in result { is_explained(each.change) }
  }

  claim if succeeds {
    every each in result {
      if each.change is :closed(found) {
        causes.are_to_blame(found, program, market, each.days)
          and every day in each.days.first..=each.days.last { causes.blocks(found, market, day) }
      }
    }
  }

  claim if succeeds {
    every each in result {
      if each.change is :opened(named) {
        every found in named {
          any ingredient in program.ingredients {
            causes.is_to_blame(found, ingredient.licenses, market, each.days)
          }
        }
      }
    }
  }

  claim if succeeds {
    every at in 1..result.size { result[at - 1].days.first <= result[at].days.first }
  }

  claim if allows_whenever_all_run(before, program) { succeeds }

  old_windows: List<Span> = if before is some(window) { [window] } else { [] }
  windows = program.windows(market)
  opened = spans.without(windows, old_windows).map(days => {
    Difference { days, change: :opened(causes.overlooked(program, market, days)) }
  })

  closed = spans.without(old_windows, windows).map(days => {
    Difference { days, change: :closed(causes.obstacles(program, market, days)) }
  })

  // This can only happen if Python refused days on which every license was running.
  if opened.first_where(each => each.change is :opened([])) is some(odd) {
    prove is_cleared(program, market, odd.days.first) and not is_in_window(before, odd.days.first)
    fail Trouble { message: "no contract explains why it refused {odd.days}" }
  }

  (opened + closed).sorted_by(each => each.days.first)
}
