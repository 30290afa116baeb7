// These tests run the real main on a simulated machine, with the made-up catalog.
import glue
import sim
import time { Date }
import server/scenarios { CommandResult, run_command }
import ./legacy { Legacy, Term }

const made_up: Str = embed "../examples/catalog.json"

pub fn with_tool(scene: fn()) {
  misspelled = made_up.replace(`"except": ["US"]`, `"except": ["USA"]`)
  scenarios.run(main, autostart: false, files: [("catalog", made_up), ("bad", misspelled)], scene)
}

// One exclusive is on a program, and the other is on footage that two programs share.
pub const two_exclusives = """
  \{"territories": ["GB", "FR", "DE", "US"], "regions": \{"EU": ["FR", "DE"]},
   "outlets": ["tv", "web"],
   "ingredients": [
    \{"id": "reels", "kind": "footage", "licenses": [
      \{"id": "L-1", "party": "Tern Films", "from": "2025-01-01", "through": "2032-12-31",
       "territories": ["world"], "outlets": ["all"]}],
     "exclusives": [
      \{"id": "X-2", "party": "Peak Plus", "from": "2029-07-01", "through": "forever",
       "territories": ["US"], "outlets": ["web"]}]},
    \{"id": "song", "kind": "music", "licenses": [
      \{"id": "L-2", "party": "Gull Music", "from": "2026-01-01", "through": "2027-12-31",
       "territories": ["world"], "outlets": ["all"]},
      \{"id": "L-3", "party": "Gull Music", "from": "2028-01-01", "through": "2030-12-31",
       "territories": ["world"], "outlets": ["all"]}]},
    \{"id": "waltz", "kind": "music", "licenses": [
      \{"id": "L-4", "party": "Editions Merle", "from": "2026-07-01", "through": "2030-06-30",
       "territories": ["world"], "except": ["EU"], "outlets": ["all"]}]},
    \{"id": "climb", "kind": "footage", "licenses": [
      \{"id": "L-5", "party": "Tern Films", "from": "2020-01-01", "through": "forever",
       "territories": ["world"], "outlets": ["all"]}]}],
   "programs": [
    \{"id": "harbor", "title": "The Harbor at Night", "ingredients": ["reels", "song"],
     "exclusives": [
      \{"id": "X-1", "party": "Nordlicht", "from": "2027-04-01", "through": "2027-09-30",
       "territories": ["EU"], "outlets": ["web"]}]},
    \{"id": "ballroom", "title": "Saturday at the Palais", "ingredients": ["reels", "waltz"]},
    \{"id": "silent", "title": "The Silent Climb", "ingredients": ["climb"]}]}
  """

// Runs the scene on a machine whose only file is this catalog.
pub fn with_catalog(source: Str, scene: fn()) {
  scenarios.run(main, autostart: false, files: [("catalog", source)], scene)
}

pub fn printed(lines: Str, exit_code: u8 = 0) -> CommandResult {
  CommandResult { exit_code, stdout: "{lines}\n" }
}

pub fn refused(message: Str) -> CommandResult {
  CommandResult { exit_code: 2, stderr: "cleared: {message}\n" }
}

test "a bad catalog or an unknown name is refused" with scenarios {
  with_tool(() => {
    expect run_command("windows missing") == refused(`"missing": no such file or folder`)
    expect run_command("windows bad") == refused(
      "bad: contract L-103 for music tide-song: there's no territory or region named USA"
    )
    expect run_command("windows catalog -p pier")
      == refused("catalog: there's no program named pier")
    expect run_command("windows catalog -t EU") == refused("catalog: there's no territory named EU")
    expect run_command("windows catalog -o radio")
      == refused("catalog: there's no outlet named radio")
  })
}

test "a mistake elsewhere in the catalog stops every command" with scenarios {
  complaint = "bad: contract L-103 for music tide-song: there's no territory or region named USA"
  with_tool(() => {
    for command in ["windows bad", "compare bad", "check bad -d 2027-01-08"] {
      expect run_command("{command} -p fair-silent -t GB -o broadcast") == refused(complaint)
    }
  })
}

test "an exclusive typed for FR and FR doesn't clear a showing in DE" with scenarios {
  with_catalog(made_up.replace(`"territories": ["EU"]`, `"territories": ["FR", "FR"]`), () => {
    expect showing("harbor", "DE", "streaming", "2027-06-01") == refused(
      "catalog: contract X-105 for program harbor: the territory or region FR is listed twice"
    )
  })
}

test "nor does a region typed as FR and FR open a window there" with scenarios {
  with_catalog(made_up.replace(`["FR", "DE"]`, `["FR", "FR"]`), () => {
    expect run_command("windows catalog")
      == refused("catalog: region EU: the territory FR is listed twice")
  })
}

test "a Hebrew title is printed with its direction mark" with scenarios {
  // The mark is a JSON escape in the file.
  with_catalog(made_up.replace("The County Fair (silent cut)", `הנמל בלילה (2)\u200f`), () => {
    for command in ["windows", "compare"] {
      ran = run_command("{command} catalog -p fair-silent")
      expect ran.exit_code == 0 and ran.stdout.starts_with("fair-silent: הנמל בלילה (2)\u{200f}\n")
    }
  })
}

test "an unknown name is refused even after a known one" with scenarios {
  with_tool(() => {
    expect run_command("compare catalog -t GB -t ES")
      == refused("catalog: there's no territory named ES")
  })
}

pub fn showing(program: Str, territory: Str, outlet: Str, date: Str) -> CommandResult {
  run_command("check catalog -p {program} -t {territory} -o {outlet} -d {date}")
}

fn blocked_by(reasons: [Str]) -> CommandResult {
  printed("not cleared\n  {reasons.join("\n  ")}", exit_code: 1)
}

test "a showing is cleared on both ends of its window, and on neither day beside it"
    with scenarios {
  window = printed("cleared, in the window 2027-10-01 to 2030-12-31")
  with_tool(() => {
    expect showing("harbor", "FR", "streaming", "2027-10-01") == window
    expect showing("harbor", "FR", "streaming", "2030-12-31") == window
    expect showing("harbor", "FR", "streaming", "2027-09-30") == blocked_by([
      "exclusive X-105 sold to Nordlicht for program harbor runs 2027-04-01 to 2027-09-30",
    ])
    expect showing("harbor", "FR", "streaming", "2031-01-01") == blocked_by([
      "license L-102 from Gull Music for music tide-song runs 2026-01-01 to 2027-12-31",
      "license L-103 from Gull Music for music tide-song runs 2028-01-01 to 2030-12-31",
    ])
    expect showing("fair-silent", "US", "broadcast", "9999-12-31")
      == printed("cleared, in the window 2020-01-01 onward")
  })
}

test "a refusal says how each license falls short" with scenarios {
  with_tool(() => {
    expect showing("ballroom", "DE", "streaming", "2027-01-08") == blocked_by([
      "license L-202 from Editions Merle for music last-waltz excepts EU",
      "license L-203 from The Palais Band for performance palais-band is only for broadcast",
    ])
    expect showing("fair", "GB", "broadcast", "2027-01-08")
      == blocked_by(["music steam-organ has no license at all"])
  })
}

test "a showing that makes no sense gets no verdict" with scenarios {
  with_tool(() => {
    expect showing("harbor", "ES", "streaming", "2027-01-08")
      == refused("catalog: there's no territory named ES")
    bad_date = showing("harbor", "FR", "streaming", "2027-02-29")
    expect bad_date.exit_code == 2 and bad_date.stdout == ""
    two_programs = showing("fair -p fair-silent", "FR", "streaming", "2027-01-08")
    expect two_programs.exit_code == 2 and two_programs.stdout == ""
  })
}

test "the comparison names the contracts behind opened and closed days" with scenarios {
  expected = """
    harbor: The Harbor at Night
      old answer: never
      streaming in US
        opened 2026-01-01 to 2027-12-31
          license L-102 from Gull Music for music tide-song runs 2026-01-01 to 2027-12-31, but the old check also needed L-103 from Gull Music
    summit: Nine Days to the Summit
      old answer: 2027-01-01 to 2029-12-31
      streaming in US
        closed 2029-07-01 to 2029-12-31
          exclusive X-302 sold to Peak Plus for footage summit-reels runs 2029-07-01 onward
    fair-silent: The County Fair (silent cut)
      old answer: 2020-01-01 onward
      no change
    2 of 3 programs changed. Counting each territory and outlet, 1 window opened and 1 closed.
    """
  with_tool(() => {
    expect run_command("compare catalog -p harbor -p summit -p fair-silent -t US -o streaming")
      == printed(expected)
  })
}

test "the whole made-up catalog is compared" with scenarios {
  with_tool(() => {
    expect run_command("compare catalog").stdout.lines().last()
      == "5 of 6 programs changed. Counting each territory and outlet, 26 windows opened and 18 closed."
  })
}

type Misbehavior = raises | crashes | answers_backward | refuses_everything

// An old function that goes wrong on a program with just one license.
shared type Faulty { misbehavior: Misbehavior }

Faulty is Legacy {
  fn availability(self, contracts: [Term]) -> Legacy.availability {
    [only] = contracts else return :ok(none)
    match @misbehavior {
      :raises => :failed(glue.LibraryError { message: "oops" })
      :crashes => panic("its process was lost")
      :answers_backward => :ok(Term { start: only.start, end: only.start.plus_days(-1) })
      :refuses_everything => :ok(none)
    }
  }
}

test "when the old function misbehaves, the comparison stops with 3 and no summary" with scenarios {
  (misbehavior, complaint) = each(
    (Misbehavior.raises, "it failed: oops"),
    (Misbehavior.crashes, "it crashed, or its answer isn't a window"),
    (Misbehavior.answers_backward, "its window ends before it starts"),
    (Misbehavior.refuses_everything, "no contract explains why it refused 2020-01-01 onward"),
  )

  if misbehavior is :crashes { sim.allow_panics(1) }
  with Legacy = Faulty { misbehavior } {
    with_tool(() => {
      expect run_command("compare catalog -p fair-silent") == CommandResult {
        exit_code: 3,
        stderr: "cleared: the old check, on program fair-silent: {complaint}\n",
      }
    })
  }
}

// A catalog whose license and exclusive have these territories, and perhaps exceptions.
pub fn with_places(licensed: Str, sold: Str) -> Text {
  """
    \{"territories": ["GB", "FR", "DE", "DK", "NO"],
     "regions": \{"EU": ["FR", "DE", "DK"], "Nordics": ["DK", "NO"]}, "outlets": ["tv", "web"],
     "ingredients": [\{"id": "tide-song", "kind": "music", "licenses": [
       \{"id": "L-1", "party": "Gull Music", "from": "2026-01-01", "through": "2030-12-31",
        "territories": {licensed}, "outlets": ["all"]}]}],
     "programs": [\{"id": "harbor", "title": "The Harbor at Night", "ingredients": ["tide-song"],
       "exclusives": [
        \{"id": "X-1", "party": "Nordlicht", "from": "2029-01-01", "through": "forever",
         "territories": {sold}, "outlets": ["all"]}]}]}
    """
}

test "a license for EU that excepts GB, as a slip for DE, clears nothing" with scenarios {
  with_catalog(with_places(`["EU"], "except": ["GB"]`, `["GB"]`), () => {
    expect showing("harbor", "DE", "tv", "2027-01-08") == refused(
      "catalog: contract L-1 for music tide-song: GB is excepted, but none of it is granted"
    )
  })
}

test "an exclusive is refused for that slip too, even after a sound exception" with scenarios {
  with_catalog(with_places(`["world"]`, `["EU"], "except": ["FR", "GB"]`), () => {
    expect run_command("windows catalog") == refused(
      "catalog: contract X-1 for program harbor: GB is excepted, but none of it is granted"
    )
  })
}

test "the license that the old check needed is given with its party, unless it's the same license"
    with scenarios {
  (id, party, later, earlier) = each(
    ("1", "Tern", "1 from Tern", "1 from Gull"),
    ("2", "Gull", "2 from Gull", "1 from Gull"),
    (
      "1",
      "Gull",
      "1's entry for 2025-01-01 to 2030-12-31",
      "1's entry for 2020-01-01 to 2024-12-31",
    ),
  )

  source = """
    \{"territories": ["GB"], "outlets": ["tv"],
     "ingredients": [\{"id": "song", "kind": "music", "licenses": [
       \{"id": "1", "party": "Gull", "from": "2020-01-01", "through": "2024-12-31",
        "territories": ["world"], "outlets": ["all"]},
       \{"id": "{id}", "party": "{party}", "from": "2025-01-01", "through": "2030-12-31",
        "territories": ["world"], "outlets": ["all"]}]}],
     "programs": [\{"id": "harbor", "title": "The Harbor at Night", "ingredients": ["song"]}]}
    """
  expected = """
    harbor: The Harbor at Night
      old answer: never
      tv in GB
        opened 2020-01-01 to 2030-12-31
          license 1 from Gull for music song runs 2020-01-01 to 2024-12-31, but the old check also needed {later}
          license {id} from {party} for music song runs 2025-01-01 to 2030-12-31, but the old check also needed {earlier}
    1 of 1 program changed. Counting each territory and outlet, 1 window opened and 0 closed.
    """
  with_catalog(source, () => { expect run_command("compare catalog") == printed(expected) })
}

test "a showing in the year 0 gets no verdict, and one on the calendar's first day does"
    with scenarios {
  with_tool(() => {
    for date in ["0000-01-01", "0000-12-31"] {
      expect showing("harbor", "GB", "broadcast", date)
        == refused("--date: must be in the year 1 or later (see --help)")
    }

    expect showing("fair-silent", "GB", "broadcast", "0001-01-01") == blocked_by([
      "license L-501 from County Film Unit for footage fair-reels runs 2020-01-01 onward",
    ])
  })
}

test "every option that takes a date refuses just the year 0" (drawn: u16) with scenarios {
  date = Date.from_day_number(spans.first_day + Int(drawn) % 731)  // In the year 0 or 1.
  command = each(
    "windows catalog --from {date}",
    "check catalog -p fair -t GB -o broadcast --date {date}",
    "plan catalog --from {date} --through forever",
    "plan catalog --from 0001-01-01 --through {date}",
  )

  with_tool(() => {
    ran = run_command(command)
    expect (ran.exit_code == 2) == (date.year == 0)
    expect ran.stdout.is_empty() == (date.year == 0)
  })
}
