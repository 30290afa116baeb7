// The owner's promises, stated about the windows and the plans that the command prints.
import time { DayNumber }
import ./planning { Request }
import ./rights { Entry, Market, Program, any_in_force, in_force, is_cleared }
import ./spans { Span, ending_from, has_day }

// A program is available on a day only if every ingredient is covered there.
pub proof fn nothing_unlicensed_is_shown(program: Program, market: Market, day: DayNumber) {
  claim if has_day(program.windows(market), day) {
    every ingredient in program.ingredients {
      any license in ingredient.licenses { in_force(license, market, day) }
    }
  }
}

// When a license is renewed from the next day, the window runs on, unless something else closes it.
pub proof fn renewals_leave_no_gap(
  program: Program,
  market: Market,
  day: DayNumber,
  next_day: DayNumber,
) {
  require next_day == day + 1
  require is_cleared(program, market, day)
  require not any_in_force(program.exclusives, market, next_day)
  require every ingredient in program.ingredients {
    not any_in_force(ingredient.exclusives, market, next_day)
      and every license in ingredient.licenses {
        if license.term.last == day and license.reaches(market) {
          any renewal in ingredient.licenses {
            renewal.term.first == next_day and renewal.reaches(market)
          }
        }
      }
  }

  claim any window in program.windows(market) { window.first <= day and next_day <= window.last }
}

spec fn keeps_all(before: [Frozen<Entry>], after: [Frozen<Entry>]) -> Bool {
  every entry in before { after.has(entry) }
}

// Selling any number of exclusives, on a program or on its ingredients, never opens a day.
pub proof fn exclusives_open_nothing(
  before: Program,
  after: Program,
  market: Market,
  day: DayNumber,
) {
  require keeps_all(before.exclusives, after.exclusives)
  require after.ingredients.size == before.ingredients.size
  require every at, ingredient in before.ingredients {
    after.ingredients[at].licenses == ingredient.licenses
      and keeps_all(ingredient.exclusives, after.ingredients[at].exclusives)
  }

  claim if has_day(after.windows(market), day) { has_day(before.windows(market), day) }
}

// From the day asked for, a day is in a listed window just when `check`'s rule clears it. Each is
// one of the program's windows, whole, and only those that have closed are left out.
pub proof fn only_the_past_is_left_out(program: Program, market: Market, from: DayNumber) {
  claim every day: DayNumber {
    if from <= day {
      has_day(ending_from(program.windows(market), from), day) == is_cleared(program, market, day)
    }
  }

  claim every window: Span {
    ending_from(program.windows(market), from).has(window)
      == (program.windows(market).has(window) and from <= window.last)
  }

  claim ending_from(program.windows(market), spans.first_day) == program.windows(market)
}

// Without a buyer, a plan clears a day everywhere just when `check`'s rule does in every market.
pub proof fn plans_agree_with_check(
  request: Request,
  programs: [Program],
  program: Program,
  day: DayNumber,
) {
  require request.buyer is none, request.period.has(day)
  require rights.agree_on_ids(programs), programs.has(program)

  claim has_day(request.cleared(program, request.unusable_days_by_id(programs)), day)
    == every market in request.markets { is_cleared(program, market, day) }
}
