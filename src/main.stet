// The command line. All input and output is here.
import cli
import io
import system
import ./as_written { Occasion }
import ./catalog { Catalog, Scope }
import ./catalog_file { CatalogFile, End, Name, Start }
import ./comparison
import ./excerpts { Excerpts }
import ./fidelity
import ./planning { Request }
import ./reports/check_report
import ./reports/compare_report
import ./reports/plan_report
import ./reports/windows_report
import ./rights { Market }
import ./spans { Span }
import ./zoning { Atlas }

// Says where and when an archive's programs may be shown.
type Command =
  // list each window, and the contracts at its ends
  | windows(catalog: cli.File, Selection, Cutoff)
  | check(catalog: cli.File, Showing)      // say whether one showing is cleared, and why not
  | compare(catalog: cli.File, Selection)  // show what the old Python check got wrong, and why
  | plan(catalog: cli.File, Order)         // list what a run or a sale still needs

data Selection {
  programs: List<Text>,     // only this program
  territories: List<Text>,  // only this territory
  outlets: List<Text>,      // only this outlet
}

data Cutoff {
  from: Start?,  // leave out the windows that end before this day
}

data Showing { program: Text, territory: Text, outlet: Text, date: Start }

data Order {
  programs: List<Text>,     // only this program
  territories: List<Name>,  // only this territory or region
  except: List<Name>,       // not this territory or region
  outlets: List<Name>,      // only this outlet
  from: Start,              // the first day
  through: End,             // the last day, or forever
  buyer: Name?,             // this party's exclusives are no obstacle
} where from <= through.date, "the request ends before it starts"

Command is cli.Cli

Showing is cli.Cli {
  program as "-p --program ID",
  territory as "-t --territory CODE",
  outlet as "-o --outlet NAME",
  date as "-d --date YYYY-MM-DD"
}

Selection is cli.Cli {
  programs as "-p --program ID", territories as "-t --territory CODE", outlets as "-o --outlet NAME"
}

Cutoff is cli.Cli { from as "--from YYYY-MM-DD" }

Order is cli.Cli {
  programs as "-p --program ID",
  territories as "-t --territory PLACE",
  except as "--except PLACE",
  outlets as "-o --outlet NAME",
  from as "--from YYYY-MM-DD",
  through as "--through YYYY-MM-DD",
  buyer as "--buyer PARTY"
}

fn Order.scope(self) -> Scope {
  Scope {
    territories: if @territories.is_empty() { [catalog.every_territory] } else { @territories },
    except: @except,
    outlets: if @outlets.is_empty() { [catalog.every_outlet] } else { @outlets },
  }
}

type Failure = bad_input(Text) | no_answer(Text)

// Reads the catalog, and keeps just what's selected and what's in any scope.
fn load(file: cli.File, selection: Selection, scope: Scope? = none) -> Catalog {
  claim if succeeds {
    any io.read(path, _) returned source {
      path == file.path()
        and catalog_file.decode(source) returns written
        and fidelity.is_drawn_from(written, result)
    }
  }

  claim if succeeds {
    (every program in result.programs {
      selection.programs.is_empty() or selection.programs.has(program.id)
    })
      and (every territory in result.territories {
        selection.territories.is_empty() or selection.territories.has(territory.code)
      })
      and every outlet in selection.outlets { result.outlets.has(outlet) }
  }

  claim if succeeds and scope is some(request) {
    any io.read(path, _) returned source {
      path == file.path()
        and catalog.read_for(source, request) returns whole
        and catalog.is_narrowed(
          result, whole, selection.programs, selection.territories, selection.outlets,
        )
    }
  }

  claim if succeeds { rights.agree_on_ids(result.programs) }

  source = io.read(file.path()) catch e { fail Failure.bad_input("{e}") }
  {
    var loaded = if scope is some(request) {
      catalog.read_for(source, request)
    } else {
      catalog.read(source)
    }

    loaded.narrow(selection.programs, selection.territories, selection.outlets)
    loaded
  } catch e {
    fail Failure.bad_input("{file}: {e.message}")
  }
}

fn print(text: Str) {
  io.with_stdout(add => add(text)) catch e {
    fail Failure.no_answer("the output is incomplete: {e}")
  }
}

fn windows(file: cli.File, selection: Selection, cutoff: Cutoff) -> u8 {
  claim if io.with_stdout failed _ { fails Failure.no_answer(_) }

  loaded = load(file, selection)
  from = cutoff.from?.day_number() else spans.first_day
  atlas = Atlas(loaded.territories, loaded.programs)
  var cache = Excerpts(loaded.programs)
  for program in loaded.programs {
    print(windows_report.program_text(loaded, atlas, edit cache, program, from))
  }

  0
}

fn check(file: cli.File, showing: Showing) -> u8 {
  // The exit code is the verdict of the file that was named, on the showing that was asked about.
  claim if succeeds {
    asked = Occasion {
      code: showing.territory,
      outlet: showing.outlet,
      day: showing.date.day_number(),
    }

    any io.read(path, _) returned source {
      path == file.path()
        and catalog_file.decode(source) returns written
        and fidelity.is_verdict(written, showing.program, asked, result)
    }
  }

  claim if io.with_stdout failed _ { fails Failure.no_answer(_) }

  loaded = load(file, Selection {
    programs: [showing.program],
    territories: [showing.territory],
    outlets: [showing.outlet],
  })

  [program] = loaded.programs else panic("program ids are unique")
  [territory] = loaded.territories else panic("territory codes are unique")
  market = Market { territory, outlet: showing.outlet }
  day = showing.date.day_number()
  prove every written: CatalogFile {
    if fidelity.is_drawn_from(written, loaded) {
      fidelity.is_verdict(
        written,
        program.id,
        Occasion { code: territory.code, outlet: showing.outlet, day },
        if rights.is_cleared(program, market, day) { 0 } else { 1 },
      )
    }
  } by {
    fidelity.verdict_follows_the_file(written, loaded, program, market, day)
  }

  window = program.window_on(market, day) else {
    print(check_report.not_cleared(program, market, day))
    return 1
  }

  print(check_report.cleared(window))
  0
}

fn compare(file: cli.File, selection: Selection) -> u8 {
  // Each program is compared with the answer that Python gave for it.
  claim before comparison.differences(compared, _, window) {
    any comparison.old_window(asked) returned answer { asked == compared and answer == window }
  }

  claim if io.with_stdout failed _ { fails Failure.no_answer(_) }
  claim if comparison.old_window failed _ or comparison.differences failed _ {
    fails Failure.no_answer(_)
  }

  loaded = load(file, selection)
  atlas = Atlas(loaded.territories, loaded.programs)
  var totals = compare_report.Totals()
  for program in loaded.programs {
    text = compare_report.changes(
      loaded,
      atlas,
      program,
      comparison.old_window(program),
      edit totals,
    ) catch e {
      fail Failure.no_answer("the old check, on program {program.id}: {e.message}")
    }

    print(text)
  }

  print(totals.summary())
  0
}

fn plan(file: cli.File, order: Order) -> u8 {
  // The exit code is 0 just if every program is cleared on every day and in every market asked for.
  claim if succeeds {
    first = order.from.day_number()
    last = order.through.date.day_number()
    any load(named, selected, scope) returned loaded {
      named.path() == file.path()
        and selected == Selection { programs: order.programs, territories: [], outlets: [] }
        and scope == order.scope()
        and result == if planning.is_met(loaded, first, last, order.buyer) { 0 } else { 1 }
    }
  }

  claim if io.with_stdout failed _ { fails Failure.no_answer(_) }

  selection = Selection { programs: order.programs, territories: [], outlets: [] }
  loaded = load(file, selection, order.scope())
  period = Span { first: order.from.day_number(), last: order.through.date.day_number() }
  request = Request { markets: loaded.markets(), period, buyer: order.buyer }

  // Settling this before anything is printed keeps the proof short.
  proof planning.met_when_all_are_cleared(loaded, request)

  unusable = request.unusable_days_by_id(loaded.programs)
  var ready = 0
  for at, program in loaded.programs {
    invariant ready <= at
    invariant (ready == at)
      == every done in loaded.programs[..at] { planning.is_cleared_throughout(request, done) }

    cleared = request.cleared(program, unusable)
    if cleared == [period] { ready += 1 }
    print(plan_report.outlook(program, cleared, period))
  }

  to_license = request.to_license(loaded.programs)
  for use in to_license { print(plan_report.to_license(loaded, request, use)) }

  to_release = request.to_release(loaded.programs)
  for release in to_release { print(plan_report.to_release(loaded, request, release)) }

  print(plan_report.summary(ready, loaded.programs.size, to_license.size, to_release.size))
  if ready == loaded.programs.size { 0 } else { 1 }
}

fn run(command: Command) -> u8 {
  claim if succeeds and command is :check(file, showing) {
    any check(named, asked) returned verdict {
      named.path() == file.path() and asked == showing and result == verdict
    }
  }

  claim if succeeds and command is :plan(file, order) {
    any plan(named, asked) returned verdict {
      named.path() == file.path() and asked == order and result == verdict
    }
  }

  claim if load failed _ { fails Failure.bad_input(_) and print never called }

  match command {
    :windows(file, selection, cutoff) => windows(file, selection, cutoff)
    :check(file, showing) => check(file, showing)
    :compare(file, selection) => compare(file, selection)
    :plan(file, order) => plan(file, order)
  }
}

fn main() -> u8 {
  // No answer that's incomplete, or that rests on a bad catalog, exits as if it were a verdict.
  claim if load failed _ { result == 2 and print never called }
  claim if io.with_stdout failed _ { result == 3 }
  claim if comparison.old_window failed _ or comparison.differences failed _ { result == 3 }

  // A verdict reaches the caller unchanged.
  claim every run(_) returned exit_code { result == exit_code }

  command = cli.read<Command>("cleared", reject_repeats: true) catch e { return cli.report(e) }
  run(command) catch failure {
    match failure {
      :bad_input(message) => io.report(2, "cleared: {system.unquoted_line(message)}")
      :no_answer(message) => io.report(3, "cleared: {system.unquoted_line(message)}")
    }
  }
}
