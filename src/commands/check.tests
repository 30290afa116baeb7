// Runs `check` through the real main.
import server/scenarios { CommandResult, run_command }
import ../main { printed, refused, showing, two_exclusives, with_catalog, with_tool }

fn blocked_by(reasons: [Str]) -> CommandResult {
  printed("not cleared\n  {reasons.join("\n  ")}", exit_code: 1)
}

test "a showing is cleared on both ends of its window, and on neither day beside it"
    with scenarios {
  window = printed("cleared, in the window 2027-10-01 to 2030-12-31")
  with_tool(() => {
    expect showing("harbor", "FR", "streaming", "2027-10-01") == window
    expect showing("harbor", "FR", "streaming", "2030-12-31") == window
    expect showing("harbor", "FR", "streaming", "2027-09-30") == blocked_by([
      "exclusive X-105 sold to Nordlicht for program harbor runs 2027-04-01 to 2027-09-30",
    ])
    expect showing("harbor", "FR", "streaming", "2031-01-01") == blocked_by([
      "license L-102 from Gull Music for music tide-song runs 2026-01-01 to 2027-12-31",
      "license L-103 from Gull Music for music tide-song runs 2028-01-01 to 2030-12-31",
    ])
    expect showing("fair-silent", "US", "broadcast", "9999-12-31")
      == printed("cleared, in the window 2020-01-01 onward")
  })
}

test "a showing's window runs over a renewal, up to an ingredient's exclusive" with scenarios {
  expected = """
    cleared, in the window 2026-01-01 to 2029-06-30
    """
  with_catalog(two_exclusives, () => {
    expect run_command("check catalog -p harbor -t US -o web -d 2028-01-01") == printed(expected)
  })
}

test "a refusal says how each license falls short" with scenarios {
  with_tool(() => {
    expect showing("ballroom", "DE", "streaming", "2027-01-08") == blocked_by([
      "license L-202 from Editions Merle for music last-waltz excepts EU",
      "license L-203 from The Palais Band for performance palais-band is only for broadcast",
    ])
    expect showing("fair", "GB", "broadcast", "2027-01-08")
      == blocked_by(["music steam-organ has no license at all"])
  })
}

test "two parties' licenses with one id each get their own reason" with scenarios {
  source = """
    \{"territories": ["GB", "FR", "DE", "US"], "regions": \{"EU": ["FR", "DE"]},
     "outlets": ["tv", "web"],
     "ingredients": [
      \{"id": "song", "kind": "music", "licenses": [
        \{"id": "1", "party": "Gull Music", "from": "2026-01-01", "through": "2030-12-31",
         "territories": ["GB"], "outlets": ["tv"]},
        \{"id": "1", "party": "Tern Films", "from": "2026-01-01", "through": "2030-12-31",
         "territories": ["FR"], "outlets": ["all"]},
        \{"id": "1", "party": "Gull Music", "from": "2026-01-01", "through": "2030-12-31",
         "territories": ["US"], "outlets": ["all"]},
        \{"id": "1", "party": "Tern Films", "from": "2020-01-01", "through": "2024-12-31",
         "territories": ["GB"], "outlets": ["web"]}]}],
     "programs": [
      \{"id": "harbor", "title": "The Harbor at Night", "ingredients": ["song"]}]}
    """
  expected = """
    not cleared
      license 1 from Gull Music for music song is only for tv here
      license 1 from Tern Films for music song runs 2020-01-01 to 2024-12-31
    """
  with_catalog(source, () => {
    expect run_command("check catalog -p harbor -t GB -o web -d 2027-01-09")
      == printed(expected, exit_code: 1)
  })
}

test "licenses that are printed under one name get one reason" with scenarios {
  source = """
    \{"territories": ["GB", "FR", "DE", "US"], "regions": \{"EU": ["FR", "DE"]},
     "outlets": ["tv", "web"],
     "ingredients": [
      \{"id": "song", "kind": "music", "licenses": [
        \{"id": "1 from A", "party": "B", "from": "2026-01-01", "through": "forever",
         "territories": ["FR"], "outlets": ["all"]},
        \{"id": "1", "party": "A from B", "from": "2026-01-01", "through": "forever",
         "territories": ["US"], "outlets": ["all"]}]}],
     "programs": [
      \{"id": "harbor", "title": "The Harbor at Night", "ingredients": ["song"]}]}
    """
  expected = """
    not cleared
      license 1 from A from B for music song is only for FR, US
    """
  with_catalog(source, () => {
    expect run_command("check catalog -p harbor -t GB -o tv -d 2027-01-09")
      == printed(expected, exit_code: 1)
  })
}

test "a showing that makes no sense gets no verdict" with scenarios {
  with_tool(() => {
    expect showing("harbor", "ES", "streaming", "2027-01-08")
      == refused("catalog: there's no territory named ES")
    bad_date = showing("harbor", "FR", "streaming", "2027-02-29")
    expect bad_date.exit_code == 2 and bad_date.stdout == ""
    two_programs = showing("fair -p fair-silent", "FR", "streaming", "2027-01-08")
    expect two_programs.exit_code == 2 and two_programs.stdout == ""
  })
}

test "a showing in the year 0 gets no verdict, and one on the calendar's first day does"
    with scenarios {
  with_tool(() => {
    for date in ["0000-01-01", "0000-12-31"] {
      expect showing("harbor", "GB", "broadcast", date)
        == refused("--date: must be in the year 1 or later (see --help)")
    }

    expect showing("fair-silent", "GB", "broadcast", "0001-01-01") == blocked_by([
      "license L-501 from County Film Unit for footage fair-reels runs 2020-01-01 onward",
    ])
  })
}
