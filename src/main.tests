// These tests run the real main on a simulated machine, with the made-up catalog.
import glue
import sim
import time { Date }
import server/scenarios { CommandResult, run_command }
import ./legacy { Legacy, Term }

const made_up: Str = embed "../examples/catalog.json"

pub fn with_tool(scene: fn()) {
  misspelled = made_up.replace(`"except": ["US"]`, `"except": ["USA"]`)
  scenarios.run(main, autostart: false, files: [("catalog", made_up), ("bad", misspelled)], scene)
}

// One exclusive is on a program, and the other is on footage that two programs share.
pub const two_exclusives = """
  \{"territories": ["GB", "FR", "DE", "US"], "regions": \{"EU": ["FR", "DE"]},
   "outlets": ["tv", "web"],
   "ingredients": [
    \{"id": "reels", "kind": "footage", "licenses": [
      \{"id": "L-1", "party": "Tern Films", "from": "2025-01-01", "through": "2032-12-31",
       "territories": ["world"], "outlets": ["all"]}],
     "exclusives": [
      \{"id": "X-2", "party": "Peak Plus", "from": "2029-07-01", "through": "forever",
       "territories": ["US"], "outlets": ["web"]}]},
    \{"id": "song", "kind": "music", "licenses": [
      \{"id": "L-2", "party": "Gull Music", "from": "2026-01-01", "through": "2027-12-31",
       "territories": ["world"], "outlets": ["all"]},
      \{"id": "L-3", "party": "Gull Music", "from": "2028-01-01", "through": "2030-12-31",
       "territories": ["world"], "outlets": ["all"]}]},
    \{"id": "waltz", "kind": "music", "licenses": [
      \{"id": "L-4", "party": "Editions Merle", "from": "2026-07-01", "through": "2030-06-30",
       "territories": ["world"], "except": ["EU"], "outlets": ["all"]}]},
    \{"id": "climb", "kind": "footage", "licenses": [
      \{"id": "L-5", "party": "Tern Films", "from": "2020-01-01", "through": "forever",
       "territories": ["world"], "outlets": ["all"]}]}],
   "programs": [
    \{"id": "harbor", "title": "The Harbor at Night", "ingredients": ["reels", "song"],
     "exclusives": [
      \{"id": "X-1", "party": "Nordlicht", "from": "2027-04-01", "through": "2027-09-30",
       "territories": ["EU"], "outlets": ["web"]}]},
    \{"id": "ballroom", "title": "Saturday at the Palais", "ingredients": ["reels", "waltz"]},
    \{"id": "silent", "title": "The Silent Climb", "ingredients": ["climb"]}]}
  """

// Runs the scene on a machine whose only file is this catalog.
pub fn with_catalog(source: Str, scene: fn()) {
  scenarios.run(main, autostart: false, files: [("catalog", source)], scene)
}

pub fn printed(lines: Str, exit_code: u8 = 0) -> CommandResult {
  CommandResult { exit_code, stdout: "{lines}\n" }
}

pub fn refused(message: Str) -> CommandResult {
  CommandResult { exit_code: 2, stderr: "cleared: {message}\n" }
}

test "a bad catalog or an unknown name is refused" with scenarios {
  with_tool(() => {
    expect run_command("windows missing") == refused(`"missing": no such file or folder`)
    expect run_command("windows bad") == refused(
      "bad: contract L-103 for music tide-song: there's no territory or region named USA"
    )
    expect run_command("windows catalog -p pier")
      == refused("catalog: there's no program named pier")
    expect run_command("windows catalog -t EU") == refused("catalog: there's no territory named EU")
    expect run_command("windows catalog -o radio")
      == refused("catalog: there's no outlet named radio")
  })
}

test "a mistake elsewhere in the catalog stops every command" with scenarios {
  complaint = "bad: contract L-103 for music tide-song: there's no territory or region named USA"
  with_tool(() => {
    for command in ["windows bad", "compare bad", "check bad -d 2027-01-08"] {
      expect run_command("{command} -p fair-silent -t GB -o broadcast") == refused(complaint)
    }
  })
}

test "an exclusive typed for FR and FR doesn't clear a showing in DE" with scenarios {
  with_catalog(made_up.replace(`"territories": ["EU"]`, `"territories": ["FR", "FR"]`), () => {
    expect showing("harbor", "DE", "streaming", "2027-06-01") == refused(
      "catalog: contract X-105 for program harbor: the territory or region FR is listed twice"
    )
  })
}

test "nor does a region typed as FR and FR open a window there" with scenarios {
  with_catalog(made_up.replace(`["FR", "DE"]`, `["FR", "FR"]`), () => {
    expect run_command("windows catalog")
      == refused("catalog: region EU: the territory FR is listed twice")
  })
}

test "a Hebrew title is printed with its direction mark" with scenarios {
  // The mark is a JSON escape in the file.
  with_catalog(made_up.replace("The County Fair (silent cut)", `הנמל בלילה (2)\u200f`), () => {
    for command in ["windows", "compare"] {
      ran = run_command("{command} catalog -p fair-silent")
      expect ran.exit_code == 0 and ran.stdout.starts_with("fair-silent: הנמל בלילה (2)\u{200f}\n")
    }
  })
}

test "an unknown name is refused even after a known one" with scenarios {
  with_tool(() => {
    expect run_command("compare catalog -t GB -t ES")
      == refused("catalog: there's no territory named ES")
  })
}

pub fn showing(program: Str, territory: Str, outlet: Str, date: Str) -> CommandResult {
  run_command("check catalog -p {program} -t {territory} -o {outlet} -d {date}")
}

fn blocked_by(reasons: [Str]) -> CommandResult {
  printed("not cleared\n  {reasons.join("\n  ")}", exit_code: 1)
}

test "a showing is cleared on both ends of its window, and on neither day beside it"
    with scenarios {
  window = printed("cleared, in the window 2027-10-01 to 2030-12-31")
  with_tool(() => {
    expect showing("harbor", "FR", "streaming", "2027-10-01") == window
    expect showing("harbor", "FR", "streaming", "2030-12-31") == window
    expect showing("harbor", "FR", "streaming", "2027-09-30") == blocked_by([
      "exclusive X-105 sold to Nordlicht for program harbor runs 2027-04-01 to 2027-09-30",
    ])
    expect showing("harbor", "FR", "streaming", "2031-01-01") == blocked_by([
      "license L-102 from Gull Music for music tide-song runs 2026-01-01 to 2027-12-31",
      "license L-103 from Gull Music for music tide-song runs 2028-01-01 to 2030-12-31",
    ])
    expect showing("fair-silent", "US", "broadcast", "9999-12-31")
      == printed("cleared, in the window 2020-01-01 onward")
  })
}

test "a refusal says how each license falls short" with scenarios {
  with_tool(() => {
    expect showing("ballroom", "DE", "streaming", "2027-01-08") == blocked_by([
      "license L-202 from Editions Merle for music last-waltz excepts EU",
      "license L-203 from The Palais Band for performance palais-band is only for broadcast",
    ])
    expect showing("fair", "GB", "broadcast", "2027-01-08")
      == blocked_by(["music steam-organ has no license at all"])
  })
}

test "a showing that makes no sense gets no verdict" with scenarios {
  with_tool(() => {
    expect showing("harbor", "ES", "streaming", "2027-01-08")
      == refused("catalog: there's no territory named ES")
    bad_date = showing("harbor", "FR", "streaming", "2027-02-29")
    expect bad_date.exit_code == 2 and bad_date.stdout == ""
    two_programs = showing("fair -p fair-silent", "FR", "streaming", "2027-01-08")
    expect two_programs.exit_code == 2 and two_programs.stdout == ""
  })
}

test "the comparison names the contracts behind opened and closed days" with scenarios {
  expected = """
    harbor: The Harbor at Night
      old answer: never
      streaming in US
        opened 2026-01-01 to 2027-12-31
          license L-102 from Gull Music for music tide-song runs 2026-01-01 to 2027-12-31, but the old check also needed L-103 from Gull Music
    summit: Nine Days to the Summit
      old answer: 2027-01-01 to 2029-12-31
      streaming in US
        closed 2029-07-01 to 2029-12-31
          exclusive X-302 sold to Peak Plus for footage summit-reels runs 2029-07-01 onward
    fair-silent: The County Fair (silent cut)
      old answer: 2020-01-01 onward
      no change
    2 of 3 programs changed. Counting each territory and outlet, 1 window opened and 1 closed.
    """
  with_tool(() => {
    expect run_command("compare catalog -p harbor -p summit -p fair-silent -t US -o streaming")
      == printed(expected)
  })
}

test "the whole made-up catalog is compared" with scenarios {
  with_tool(() => {
    expect run_command("compare catalog").stdout.lines().last()
      == "5 of 6 programs changed. Counting each territory and outlet, 26 windows opened and 18 closed."
  })
}

type Misbehavior = raises | crashes | answers_backward | refuses_everything

// An old function that goes wrong on a program with just one license.
shared type Faulty { misbehavior: Misbehavior }

Faulty is Legacy {
  fn availability(self, contracts: [Term]) -> Legacy.availability {
    [only] = contracts else return :ok(none)
    match @misbehavior {
      :raises => :failed(glue.LibraryError { message: "oops" })
      :crashes => panic("its process was lost")
      :answers_backward => :ok(Term { start: only.start, end: only.start.plus_days(-1) })
      :refuses_everything => :ok(none)
    }
  }
}

test "when the old function misbehaves, the comparison stops with 3 and no summary" with scenarios {
  (misbehavior, complaint) = each(
    (Misbehavior.raises, "it failed: oops"),
    (Misbehavior.crashes, "it crashed, or its answer isn't a window"),
    (Misbehavior.answers_backward, "its window ends before it starts"),
    (Misbehavior.refuses_everything, "no contract explains why it refused 2020-01-01 onward"),
  )

  if misbehavior is :crashes { sim.allow_panics(1) }
  with Legacy = Faulty { misbehavior } {
    with_tool(() => {
      expect run_command("compare catalog -p fair-silent") == CommandResult {
        exit_code: 3,
        stderr: "cleared: the old check, on program fair-silent: {complaint}\n",
      }
    })
  }
}

test "a plan gives the days that are cleared everywhere, and exits with 0 if that's all of them"
    with scenarios {
  request = "-t EU -o streaming --from 2027-01-01 --through 2027-12-31"
  expected = """
    harbor: The Harbor at Night
      cleared everywhere 2027-01-01 to 2027-03-31
      cleared everywhere 2027-10-01 to 2027-12-31
    fair: The County Fair
      no day is cleared everywhere
    to license: music steam-organ (fair)
      streaming in FR, DE
        2027-01-01 to 2027-12-31
          music steam-organ has no license at all
    to release: exclusive X-105 sold to Nordlicht for program harbor (harbor)
      streaming in FR, DE
        2027-04-01 to 2027-09-30
    0 of 2 programs cleared throughout. 1 ingredient to license and 1 exclusive to release.
    """
  for_buyer = """
    harbor: The Harbor at Night
      cleared throughout
    1 of 1 program cleared throughout. 0 ingredients to license and 0 exclusives to release.
    """
  with_tool(() => {
    expect run_command("plan catalog -p fair -p harbor -p fair {request}")
      == printed(expected, exit_code: 1)
    expect run_command("plan catalog -p harbor --buyer Nordlicht {request}") == printed(for_buyer)
  })
}

test "a request with a slip in it gets no plan" with scenarios {
  year = "--from 2027-01-01 --through 2027-12-31"
  with_tool(() => {
    expect run_command("plan catalog -t GB -t FR --except EU {year}")
      == refused("catalog: the request: FR is granted, but all of it is excepted")
    expect run_command("plan catalog --except world {year}")
      == refused("catalog: the request: world is granted, but all of it is excepted")
    expect run_command("plan catalog -t FR -t FR {year}")
      == refused("catalog: the request: the territory or region FR is listed twice")
    expect run_command("plan catalog -o radio {year}")
      == refused("catalog: the request: there's no outlet named radio")
    expect run_command("plan catalog -p pier {year}")
      == refused("catalog: there's no program named pier")
    expect run_command("plan catalog --buyer= {year}")
      == refused("--buyer: must be one line of printable text, and not blank (see --help)")
    expect run_command("plan missing {year}") == refused(`"missing": no such file or folder`)
    expect run_command("plan bad -p fair {year}") == run_command("windows bad")
  })
}

test "nor does one whose dates make no sense" with scenarios {
  with_tool(() => {
    expect run_command("plan catalog --from 2027-02-29 --through forever")
      == refused("--from must be a date, such as 2026-01-02 (see --help)")
    expect run_command("plan catalog --from 0000-12-31 --through forever")
      == refused("--from: must be in the year 1 or later (see --help)")
    expect run_command("plan catalog --from 2027-01-01 --through never")
      == refused(`--through must be a date such as 2027-12-31, or "forever" (see --help)`)
    expect run_command("plan catalog --from 2027-01-02 --through 2027-01-01")
      == refused("the request ends before it starts (see --help)")
    expect run_command("plan catalog --from 2027-01-01")
      == refused("--through is needed (see --help)")
  })
}

const three_programs = """
  \{"territories": ["GB", "FR", "DE", "US"], "regions": \{"EU": ["FR", "DE"]},
   "outlets": ["tv", "web"],
   "ingredients": [
    \{"id": "reels", "kind": "footage", "licenses": [
      \{"id": "L-1", "party": "Tern Films", "from": "2025-01-01", "through": "2032-12-31",
       "territories": ["world"], "outlets": ["all"]}]},
    \{"id": "tide-song", "kind": "music", "licenses": [
      \{"id": "L-2", "party": "Gull Music", "from": "2026-01-01", "through": "2027-12-31",
       "territories": ["world"], "outlets": ["all"]},
      \{"id": "L-3", "party": "Gull Music", "from": "2028-01-01", "through": "2030-12-31",
       "territories": ["world"], "except": ["US"], "outlets": ["all"]}]},
    \{"id": "climb", "kind": "footage", "licenses": [
      \{"id": "L-4", "party": "Tern Films", "from": "2020-01-01", "through": "forever",
       "territories": ["world"], "outlets": ["all"]}]}],
   "programs": [
    \{"id": "harbor", "title": "The Harbor at Night", "ingredients": ["reels", "tide-song"],
     "exclusives": [
      \{"id": "X-1", "party": "Nordlicht", "from": "2027-04-01", "through": "2027-09-30",
       "territories": ["EU"], "outlets": ["web"]}]},
    \{"id": "summit", "title": "Nine Days to the Summit", "ingredients": ["climb", "tide-song"]},
    \{"id": "silent", "title": "The Silent Climb", "ingredients": ["climb"]}]}
  """

test "a plan lists all that's needed, for programs that share an ingredient" with scenarios {
  expected = """
    harbor: The Harbor at Night
      cleared everywhere 2027-01-01 to 2027-03-31
      cleared everywhere 2027-10-01 to 2027-12-31
    summit: Nine Days to the Summit
      cleared everywhere 2027-01-01 to 2027-12-31
    silent: The Silent Climb
      cleared throughout
    to license: music tide-song (harbor, summit)
      web in US
        2028-01-01 to 2028-12-31
          license L-2 from Gull Music for music tide-song runs 2026-01-01 to 2027-12-31
          license L-3 from Gull Music for music tide-song excepts US
    to release: exclusive X-1 sold to Nordlicht for program harbor (harbor)
      web in FR, DE
        2027-04-01 to 2027-09-30
    1 of 3 programs cleared throughout. 1 ingredient to license and 1 exclusive to release.
    """
  dates = "--from 2027-01-01 --through 2028-12-31"
  with_catalog(three_programs, () => {
    expect run_command("plan catalog -p summit -p harbor -p silent -t EU -t US -o web {dates}")
      == printed(expected, exit_code: 1)
  })
}

test "a request may except a territory, and need nothing" with scenarios {
  expected = """
    harbor: The Harbor at Night
      cleared throughout
    1 of 1 program cleared throughout. 0 ingredients to license and 0 exclusives to release.
    """
  dates = "--from 2027-10-01 --through 2030-12-31"
  with_catalog(three_programs, () => {
    expect run_command("plan catalog -p harbor -t world --except US -o all {dates}")
      == printed(expected)
  })
}

test "a request may run forever" with scenarios {
  expected = """
    summit: Nine Days to the Summit
      no day is cleared everywhere
    silent: The Silent Climb
      cleared throughout
    to license: music tide-song (summit)
      tv in GB, FR, DE
        2031-01-01 onward
          license L-3 from Gull Music for music tide-song runs 2028-01-01 to 2030-12-31
      tv in US
        2029-01-01 onward
          license L-2 from Gull Music for music tide-song runs 2026-01-01 to 2027-12-31
          license L-3 from Gull Music for music tide-song excepts US
    1 of 2 programs cleared throughout. 1 ingredient to license and 0 exclusives to release.
    """
  dates = "--from 2029-01-01 --through forever"
  with_catalog(three_programs, () => {
    expect run_command("plan catalog -p summit -p silent -o tv {dates}")
      == printed(expected, exit_code: 1)
  })
}

test "a plan lists gaps and exclusives that close the same days" with scenarios {
  source = """
    \{"territories": ["GB", "FR", "DE", "US"], "regions": \{"EU": ["FR", "DE"]},
     "outlets": ["tv", "web"],
     "ingredients": [
      \{"id": "song", "kind": "music", "licenses": [
        \{"id": "L-1", "party": "Gull Music", "from": "2026-01-01", "through": "2027-06-30",
         "territories": ["world"], "outlets": ["all"]}]},
      \{"id": "reels", "kind": "footage", "licenses": [
        \{"id": "L-2", "party": "Tern Films", "from": "2026-01-01", "through": "2028-02-28",
         "territories": ["world"], "outlets": ["all"]},
        \{"id": "L-3", "party": "Tern Films", "from": "2028-03-01", "through": "2028-10-31",
         "territories": ["world"], "outlets": ["all"]}],
       "exclusives": [
        \{"id": "X-2", "party": "Peak Plus", "from": "2028-01-01", "through": "2028-06-30",
         "territories": ["FR"], "outlets": ["all"]},
        \{"id": "X-2", "party": "Peak Plus", "from": "2028-07-01", "through": "2031-12-31",
         "territories": ["FR"], "outlets": ["web"]}]}],
     "programs": [
      \{"id": "harbor", "title": "The Harbor at Night", "ingredients": ["reels", "song"]},
      \{"id": "quay", "title": "On the Quay", "ingredients": ["reels"],
       "exclusives": [
        \{"id": "X-1", "party": "Nordlicht", "from": "2020-01-01", "through": "2027-01-01",
         "territories": ["world"], "outlets": ["all"]},
        \{"id": "X-9", "party": "Nordlicht", "from": "2029-01-01", "through": "forever",
         "territories": ["world"], "outlets": ["all"]}]}]}
    """
  expected = """
    harbor: The Harbor at Night
      cleared everywhere 2027-01-01 to 2027-06-30
    quay: On the Quay
      cleared everywhere 2027-01-02 to 2027-12-31
    to license: footage reels (harbor, quay)
      tv in FR
        2028-02-29 to 2028-02-29
          license L-2 from Tern Films for footage reels runs 2026-01-01 to 2028-02-28
          license L-3 from Tern Films for footage reels runs 2028-03-01 to 2028-10-31
        2028-11-01 to 2028-12-31
          license L-3 from Tern Films for footage reels runs 2028-03-01 to 2028-10-31
      web in FR
        2028-02-29 to 2028-02-29
          license L-2 from Tern Films for footage reels runs 2026-01-01 to 2028-02-28
          license L-3 from Tern Films for footage reels runs 2028-03-01 to 2028-10-31
        2028-11-01 to 2028-12-31
          license L-3 from Tern Films for footage reels runs 2028-03-01 to 2028-10-31
    to license: music song (harbor)
      tv in FR
        2027-07-01 to 2028-12-31
          license L-1 from Gull Music for music song runs 2026-01-01 to 2027-06-30
      web in FR
        2027-07-01 to 2028-12-31
          license L-1 from Gull Music for music song runs 2026-01-01 to 2027-06-30
    to release: exclusive X-2 sold to Peak Plus for footage reels (harbor, quay)
      tv in FR
        2028-01-01 to 2028-06-30
      web in FR
        2028-01-01 to 2028-12-31
    to release: exclusive X-1 sold to Nordlicht for program quay (quay)
      tv in FR
        2027-01-01 to 2027-01-01
      web in FR
        2027-01-01 to 2027-01-01
    0 of 2 programs cleared throughout. 2 ingredients to license and 2 exclusives to release.
    """
  dates = "--from 2027-01-01 --through 2028-12-31"
  with_catalog(source, () => {
    expect run_command("plan catalog -t FR {dates}") == printed(expected, exit_code: 1)
  })
}

test "a buyer's exclusive lifts nobody else's, and is no license" with scenarios {
  source = """
    \{"territories": ["GB", "FR", "DE", "US"], "regions": \{"EU": ["FR", "DE"]},
     "outlets": ["tv", "web"],
     "ingredients": [
      \{"id": "reels", "kind": "footage", "licenses": [
        \{"id": "L-1", "party": "Tern Films", "from": "2026-01-01", "through": "2027-10-31",
         "territories": ["world"], "outlets": ["all"]}]}],
     "programs": [
      \{"id": "harbor", "title": "The Harbor at Night", "ingredients": ["reels"],
       "exclusives": [
        \{"id": "X-1", "party": "Nordlicht", "from": "2026-01-01", "through": "2028-12-31",
         "territories": ["EU"], "outlets": ["all"]},
        \{"id": "X-1", "party": "Peak Plus", "from": "2027-03-01", "through": "2027-03-31",
         "territories": ["DE"], "outlets": ["all"]}]}]}
    """
  expected = """
    harbor: The Harbor at Night
      cleared everywhere 2027-01-01 to 2027-02-28
      cleared everywhere 2027-04-01 to 2027-10-31
    to license: footage reels (harbor)
      web in FR, DE
        2027-11-01 to 2027-12-31
          license L-1 from Tern Films for footage reels runs 2026-01-01 to 2027-10-31
    to release: exclusive X-1 sold to Peak Plus for program harbor (harbor)
      web in DE
        2027-03-01 to 2027-03-31
    0 of 1 program cleared throughout. 1 ingredient to license and 1 exclusive to release.
    """
  dates = "--from 2027-01-01 --through 2027-12-31"
  with_catalog(source, () => {
    expect run_command("plan catalog -t EU -o web --buyer Nordlicht {dates}")
      == printed(expected, exit_code: 1)
  })
}

test "a gap names the nearest licenses, or else all of them" with scenarios {
  source = """
    \{"territories": ["GB", "FR", "DE", "US"], "regions": \{"EU": ["FR", "DE"]},
     "outlets": ["tv", "web"],
     "ingredients": [
      \{"id": "song", "kind": "music", "licenses": [
        \{"id": "L-2023", "party": "Gull Music", "from": "2023-01-01", "through": "2023-12-31",
         "territories": ["world"], "outlets": ["all"]},
        \{"id": "L-2024", "party": "Gull Music", "from": "2024-01-01", "through": "2024-12-31",
         "territories": ["world"], "outlets": ["all"]},
        \{"id": "L-2025", "party": "Gull Music", "from": "2025-01-01", "through": "2025-12-31",
         "territories": ["world"], "outlets": ["all"]},
        \{"id": "M-1", "party": "Editions Merle", "from": "2025-06-01", "through": "2025-12-31",
         "territories": ["EU"], "outlets": ["all"]},
        \{"id": "L-2029", "party": "Gull Music", "from": "2029-01-01", "through": "2029-12-31",
         "territories": ["world"], "outlets": ["all"]},
        \{"id": "L-2030", "party": "Gull Music", "from": "2030-01-01", "through": "2030-12-31",
         "territories": ["world"], "outlets": ["all"]}]},
      \{"id": "band", "kind": "performance", "licenses": [
        \{"id": "B-1", "party": "The Palais Band", "from": "2010-01-01", "through": "2012-12-31",
         "territories": ["GB"], "outlets": ["all"]},
        \{"id": "B-2", "party": "The Palais Band", "from": "2013-01-01", "through": "2015-12-31",
         "territories": ["world"], "outlets": ["tv"]}]},
      \{"id": "organ", "kind": "music", "licenses": []}],
     "programs": [
      \{"id": "fair", "title": "The County Fair", "ingredients": ["song", "band", "organ"]}]}
    """
  expected = """
    fair: The County Fair
      no day is cleared everywhere
    to license: music song (fair)
      web in FR
        2027-01-01 to 2027-12-31
          license L-2025 from Gull Music for music song runs 2025-01-01 to 2025-12-31
          license M-1 from Editions Merle for music song runs 2025-06-01 to 2025-12-31
          license L-2029 from Gull Music for music song runs 2029-01-01 to 2029-12-31
      web in US
        2027-01-01 to 2027-12-31
          license L-2025 from Gull Music for music song runs 2025-01-01 to 2025-12-31
          license L-2029 from Gull Music for music song runs 2029-01-01 to 2029-12-31
    to license: performance band (fair)
      web in FR, US
        2027-01-01 to 2027-12-31
          license B-1 from The Palais Band for performance band is only for GB
          license B-2 from The Palais Band for performance band is only for tv
    to license: music organ (fair)
      web in FR, US
        2027-01-01 to 2027-12-31
          music organ has no license at all
    0 of 1 program cleared throughout. 3 ingredients to license and 0 exclusives to release.
    """
  dates = "--from 2027-01-01 --through 2027-12-31"
  with_catalog(source, () => {
    expect run_command("plan catalog -t FR -t US -o web {dates}") == printed(expected, exit_code: 1)
  })
}

// A catalog whose license and exclusive have these territories, and perhaps exceptions.
pub fn with_places(licensed: Str, sold: Str) -> Text {
  """
    \{"territories": ["GB", "FR", "DE", "DK", "NO"],
     "regions": \{"EU": ["FR", "DE", "DK"], "Nordics": ["DK", "NO"]}, "outlets": ["tv", "web"],
     "ingredients": [\{"id": "tide-song", "kind": "music", "licenses": [
       \{"id": "L-1", "party": "Gull Music", "from": "2026-01-01", "through": "2030-12-31",
        "territories": {licensed}, "outlets": ["all"]}]}],
     "programs": [\{"id": "harbor", "title": "The Harbor at Night", "ingredients": ["tide-song"],
       "exclusives": [
        \{"id": "X-1", "party": "Nordlicht", "from": "2029-01-01", "through": "forever",
         "territories": {sold}, "outlets": ["all"]}]}]}
    """
}

test "a license for EU that excepts GB, as a slip for DE, clears nothing" with scenarios {
  with_catalog(with_places(`["EU"], "except": ["GB"]`, `["GB"]`), () => {
    expect showing("harbor", "DE", "tv", "2027-01-08") == refused(
      "catalog: contract L-1 for music tide-song: GB is excepted, but none of it is granted"
    )
  })
}

test "an exclusive is refused for that slip too, even after a sound exception" with scenarios {
  with_catalog(with_places(`["world"]`, `["EU"], "except": ["FR", "GB"]`), () => {
    expect run_command("windows catalog") == refused(
      "catalog: contract X-1 for program harbor: GB is excepted, but none of it is granted"
    )
  })
}

test "a request can't except a region that it has no part of" with scenarios {
  year = "--from 2027-01-01 --through 2027-12-31"
  with_catalog(with_places(`["world"]`, `["GB"]`), () => {
    expect run_command("plan catalog -t FR -t DE --except Nordics {year}")
      == refused("catalog: the request: Nordics is excepted, but none of it is granted")
  })
}

test "the license that the old check needed is given with its party, unless it's the same license"
    with scenarios {
  (id, party, later, earlier) = each(
    ("1", "Tern", "1 from Tern", "1 from Gull"),
    ("2", "Gull", "2 from Gull", "1 from Gull"),
    (
      "1",
      "Gull",
      "1's entry for 2025-01-01 to 2030-12-31",
      "1's entry for 2020-01-01 to 2024-12-31",
    ),
  )

  source = """
    \{"territories": ["GB"], "outlets": ["tv"],
     "ingredients": [\{"id": "song", "kind": "music", "licenses": [
       \{"id": "1", "party": "Gull", "from": "2020-01-01", "through": "2024-12-31",
        "territories": ["world"], "outlets": ["all"]},
       \{"id": "{id}", "party": "{party}", "from": "2025-01-01", "through": "2030-12-31",
        "territories": ["world"], "outlets": ["all"]}]}],
     "programs": [\{"id": "harbor", "title": "The Harbor at Night", "ingredients": ["song"]}]}
    """
  expected = """
    harbor: The Harbor at Night
      old answer: never
      tv in GB
        opened 2020-01-01 to 2030-12-31
          license 1 from Gull for music song runs 2020-01-01 to 2024-12-31, but the old check also needed {later}
          license {id} from {party} for music song runs 2025-01-01 to 2030-12-31, but the old check also needed {earlier}
    1 of 1 program changed. Counting each territory and outlet, 1 window opened and 0 closed.
    """
  with_catalog(source, () => { expect run_command("compare catalog") == printed(expected) })
}

test "a showing in the year 0 gets no verdict, and one on the calendar's first day does"
    with scenarios {
  with_tool(() => {
    for date in ["0000-01-01", "0000-12-31"] {
      expect showing("harbor", "GB", "broadcast", date)
        == refused("--date: must be in the year 1 or later (see --help)")
    }

    expect showing("fair-silent", "GB", "broadcast", "0001-01-01") == blocked_by([
      "license L-501 from County Film Unit for footage fair-reels runs 2020-01-01 onward",
    ])
  })
}

test "every option that takes a date refuses just the year 0" (drawn: u16) with scenarios {
  date = Date.from_day_number(spans.first_day + Int(drawn) % 731)  // In the year 0 or 1.
  command = each(
    "windows catalog --from {date}",
    "check catalog -p fair -t GB -o broadcast --date {date}",
    "plan catalog --from {date} --through forever",
    "plan catalog --from 0001-01-01 --through {date}",
  )

  with_tool(() => {
    ran = run_command(command)
    expect (ran.exit_code == 2) == (date.year == 0)
    expect ran.stdout.is_empty() == (date.year == 0)
  })
}
