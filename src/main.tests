// These tests run the real main on a simulated machine. They cover what the commands have in
// common, and commands/ has each one's own tests, which use these helpers too.
import time { Date }
import server/scenarios { CommandResult, run_command }

const made_up: Str = embed "../examples/catalog.json"

// One exclusive is on a program, and the other is on footage that two programs share.
pub const two_exclusives = """
  \{"territories": ["GB", "FR", "DE", "US"], "regions": \{"EU": ["FR", "DE"]},
   "outlets": ["tv", "web"],
   "ingredients": [
    \{"id": "reels", "kind": "footage", "licenses": [
      \{"id": "L-1", "party": "Tern Films", "from": "2025-01-01", "through": "2032-12-31",
       "territories": ["world"], "outlets": ["all"]}],
     "exclusives": [
      \{"id": "X-2", "party": "Peak Plus", "from": "2029-07-01", "through": "forever",
       "territories": ["US"], "outlets": ["web"]}]},
    \{"id": "song", "kind": "music", "licenses": [
      \{"id": "L-2", "party": "Gull Music", "from": "2026-01-01", "through": "2027-12-31",
       "territories": ["world"], "outlets": ["all"]},
      \{"id": "L-3", "party": "Gull Music", "from": "2028-01-01", "through": "2030-12-31",
       "territories": ["world"], "outlets": ["all"]}]},
    \{"id": "waltz", "kind": "music", "licenses": [
      \{"id": "L-4", "party": "Editions Merle", "from": "2026-07-01", "through": "2030-06-30",
       "territories": ["world"], "except": ["EU"], "outlets": ["all"]}]},
    \{"id": "climb", "kind": "footage", "licenses": [
      \{"id": "L-5", "party": "Tern Films", "from": "2020-01-01", "through": "forever",
       "territories": ["world"], "outlets": ["all"]}]}],
   "programs": [
    \{"id": "harbor", "title": "The Harbor at Night", "ingredients": ["reels", "song"],
     "exclusives": [
      \{"id": "X-1", "party": "Nordlicht", "from": "2027-04-01", "through": "2027-09-30",
       "territories": ["EU"], "outlets": ["web"]}]},
    \{"id": "ballroom", "title": "Saturday at the Palais", "ingredients": ["reels", "waltz"]},
    \{"id": "silent", "title": "The Silent Climb", "ingredients": ["climb"]}]}
  """

// A catalog whose license and exclusive have these territories, and perhaps exceptions.
pub fn with_places(licensed: Str, sold: Str) -> Text {
  """
    \{"territories": ["GB", "FR", "DE", "DK", "NO"],
     "regions": \{"EU": ["FR", "DE", "DK"], "Nordics": ["DK", "NO"]}, "outlets": ["tv", "web"],
     "ingredients": [\{"id": "tide-song", "kind": "music", "licenses": [
       \{"id": "L-1", "party": "Gull Music", "from": "2026-01-01", "through": "2030-12-31",
        "territories": {licensed}, "outlets": ["all"]}]}],
     "programs": [\{"id": "harbor", "title": "The Harbor at Night", "ingredients": ["tide-song"],
       "exclusives": [
        \{"id": "X-1", "party": "Nordlicht", "from": "2029-01-01", "through": "forever",
         "territories": {sold}, "outlets": ["all"]}]}]}
    """
}

pub fn with_tool(scene: fn()) {
  misspelled = made_up.replace(`"except": ["US"]`, `"except": ["USA"]`)
  scenarios.run(main, autostart: false, files: [("catalog", made_up), ("bad", misspelled)], scene)
}

// Runs the scene on a machine whose only file is this catalog.
pub fn with_catalog(source: Str, scene: fn()) {
  scenarios.run(main, autostart: false, files: [("catalog", source)], scene)
}

pub fn showing(program: Str, territory: Str, outlet: Str, date: Str) -> CommandResult {
  run_command("check catalog -p {program} -t {territory} -o {outlet} -d {date}")
}

pub fn printed(lines: Str, exit_code: u8 = 0) -> CommandResult {
  CommandResult { exit_code, stdout: "{lines}\n" }
}

pub fn refused(message: Str) -> CommandResult {
  CommandResult { exit_code: 2, stderr: "cleared: {message}\n" }
}

test "a bad catalog or an unknown name is refused" with scenarios {
  with_tool(() => {
    expect run_command("windows missing") == refused(`"missing": no such file or folder`)
    expect run_command("windows bad") == refused(
      "bad: contract L-103 for music tide-song: there's no territory or region named USA"
    )
    expect run_command("windows catalog -p pier")
      == refused("catalog: there's no program named pier")
    expect run_command("windows catalog -t EU") == refused("catalog: there's no territory named EU")
    expect run_command("windows catalog -o radio")
      == refused("catalog: there's no outlet named radio")
  })
}

test "an unknown name is refused even after a known one" with scenarios {
  with_tool(() => {
    expect run_command("compare catalog -t GB -t ES")
      == refused("catalog: there's no territory named ES")
  })
}

test "a mistake elsewhere in the catalog stops every command" with scenarios {
  complaint = "bad: contract L-103 for music tide-song: there's no territory or region named USA"
  with_tool(() => {
    for command in ["windows bad", "compare bad", "check bad -d 2027-01-08"] {
      expect run_command("{command} -p fair-silent -t GB -o broadcast") == refused(complaint)
    }
  })
}

test "an exclusive typed for FR and FR doesn't clear a showing in DE" with scenarios {
  with_catalog(made_up.replace(`"territories": ["EU"]`, `"territories": ["FR", "FR"]`), () => {
    expect showing("harbor", "DE", "streaming", "2027-06-01") == refused(
      "catalog: contract X-105 for program harbor: the territory or region FR is listed twice"
    )
  })
}

test "a region typed as FR and FR opens no window" with scenarios {
  with_catalog(made_up.replace(`["FR", "DE"]`, `["FR", "FR"]`), () => {
    expect run_command("windows catalog")
      == refused("catalog: region EU: the territory FR is listed twice")
  })
}

test "a license for EU that excepts GB, as a slip for DE, clears nothing" with scenarios {
  with_catalog(with_places(`["EU"], "except": ["GB"]`, `["GB"]`), () => {
    expect showing("harbor", "DE", "tv", "2027-01-08") == refused(
      "catalog: contract L-1 for music tide-song: GB is excepted, but none of it is granted"
    )
  })
}

test "an exclusive for EU that excepts GB is refused, even after a sound exception" with scenarios {
  with_catalog(with_places(`["world"]`, `["EU"], "except": ["FR", "GB"]`), () => {
    expect run_command("windows catalog") == refused(
      "catalog: contract X-1 for program harbor: GB is excepted, but none of it is granted"
    )
  })
}

test "every option that takes a date refuses just the year 0" (drawn: u16) with scenarios {
  date = Date.from_day_number(spans.first_day + Int(drawn) % 731)  // In the year 0 or 1.
  command = each(
    "windows catalog --from {date}",
    "check catalog -p fair -t GB -o broadcast --date {date}",
    "plan catalog --from {date} --through forever",
    "plan catalog --from 0001-01-01 --through {date}",
  )

  with_tool(() => {
    ran = run_command(command)
    expect (ran.exit_code == 2) == (date.year == 0)
    expect ran.stdout.is_empty() == (date.year == 0)
  })
}

test "a Hebrew title is printed with its direction mark" with scenarios {
  // The mark is a JSON escape in the file.
  with_catalog(made_up.replace("The County Fair (silent cut)", `הנמל בלילה (2)\u200f`), () => {
    for command in ["windows", "compare"] {
      ran = run_command("{command} catalog -p fair-silent")
      expect ran.exit_code == 0 and ran.stdout.starts_with("fair-silent: הנמל בלילה (2)\u{200f}\n")
    }
  })
}
