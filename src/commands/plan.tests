// Runs `plan` through the real main.
import server/scenarios { run_command }
import ../main { printed, refused, two_exclusives, with_catalog, with_places, with_tool }

const three_programs = """
  \{"territories": ["GB", "FR", "DE", "US"], "regions": \{"EU": ["FR", "DE"]},
   "outlets": ["tv", "web"],
   "ingredients": [
    \{"id": "reels", "kind": "footage", "licenses": [
      \{"id": "L-1", "party": "Tern Films", "from": "2025-01-01", "through": "2032-12-31",
       "territories": ["world"], "outlets": ["all"]}]},
    \{"id": "tide-song", "kind": "music", "licenses": [
      \{"id": "L-2", "party": "Gull Music", "from": "2026-01-01", "through": "2027-12-31",
       "territories": ["world"], "outlets": ["all"]},
      \{"id": "L-3", "party": "Gull Music", "from": "2028-01-01", "through": "2030-12-31",
       "territories": ["world"], "except": ["US"], "outlets": ["all"]}]},
    \{"id": "climb", "kind": "footage", "licenses": [
      \{"id": "L-4", "party": "Tern Films", "from": "2020-01-01", "through": "forever",
       "territories": ["world"], "outlets": ["all"]}]}],
   "programs": [
    \{"id": "harbor", "title": "The Harbor at Night", "ingredients": ["reels", "tide-song"],
     "exclusives": [
      \{"id": "X-1", "party": "Nordlicht", "from": "2027-04-01", "through": "2027-09-30",
       "territories": ["EU"], "outlets": ["web"]}]},
    \{"id": "summit", "title": "Nine Days to the Summit", "ingredients": ["climb", "tide-song"]},
    \{"id": "silent", "title": "The Silent Climb", "ingredients": ["climb"]}]}
  """

test "a plan gives the days that are cleared everywhere, and exits with 0 if that's all of them"
    with scenarios {
  request = "-t EU -o streaming --from 2027-01-01 --through 2027-12-31"
  expected = """
    harbor: The Harbor at Night
      cleared everywhere 2027-01-01 to 2027-03-31
      cleared everywhere 2027-10-01 to 2027-12-31
    fair: The County Fair
      no day is cleared everywhere
    to license: music steam-organ (fair)
      streaming in FR, DE
        2027-01-01 to 2027-12-31
          music steam-organ has no license at all
    to release: exclusive X-105 sold to Nordlicht for program harbor (harbor)
      streaming in FR, DE
        2027-04-01 to 2027-09-30
    0 of 2 programs cleared throughout. 1 ingredient to license and 1 exclusive to release.
    """
  for_buyer = """
    harbor: The Harbor at Night
      cleared throughout
    1 of 1 program cleared throughout. 0 ingredients to license and 0 exclusives to release.
    """
  with_tool(() => {
    expect run_command("plan catalog -p fair -p harbor -p fair {request}")
      == printed(expected, exit_code: 1)
    expect run_command("plan catalog -p harbor --buyer Nordlicht {request}") == printed(for_buyer)
  })
}

test "a plan lists all that's needed, for programs that share an ingredient" with scenarios {
  expected = """
    harbor: The Harbor at Night
      cleared everywhere 2027-01-01 to 2027-03-31
      cleared everywhere 2027-10-01 to 2027-12-31
    summit: Nine Days to the Summit
      cleared everywhere 2027-01-01 to 2027-12-31
    silent: The Silent Climb
      cleared throughout
    to license: music tide-song (harbor, summit)
      web in US
        2028-01-01 to 2028-12-31
          license L-2 from Gull Music for music tide-song runs 2026-01-01 to 2027-12-31
          license L-3 from Gull Music for music tide-song excepts US
    to release: exclusive X-1 sold to Nordlicht for program harbor (harbor)
      web in FR, DE
        2027-04-01 to 2027-09-30
    1 of 3 programs cleared throughout. 1 ingredient to license and 1 exclusive to release.
    """
  dates = "--from 2027-01-01 --through 2028-12-31"
  with_catalog(three_programs, () => {
    expect run_command("plan catalog -p summit -p harbor -p silent -t EU -t US -o web {dates}")
      == printed(expected, exit_code: 1)
  })
}

test "a plan lists gaps and exclusives that close the same days" with scenarios {
  source = """
    \{"territories": ["GB", "FR", "DE", "US"], "regions": \{"EU": ["FR", "DE"]},
     "outlets": ["tv", "web"],
     "ingredients": [
      \{"id": "song", "kind": "music", "licenses": [
        \{"id": "L-1", "party": "Gull Music", "from": "2026-01-01", "through": "2027-06-30",
         "territories": ["world"], "outlets": ["all"]}]},
      \{"id": "reels", "kind": "footage", "licenses": [
        \{"id": "L-2", "party": "Tern Films", "from": "2026-01-01", "through": "2028-02-28",
         "territories": ["world"], "outlets": ["all"]},
        \{"id": "L-3", "party": "Tern Films", "from": "2028-03-01", "through": "2028-10-31",
         "territories": ["world"], "outlets": ["all"]}],
       "exclusives": [
        \{"id": "X-2", "party": "Peak Plus", "from": "2028-01-01", "through": "2028-06-30",
         "territories": ["FR"], "outlets": ["all"]},
        \{"id": "X-2", "party": "Peak Plus", "from": "2028-07-01", "through": "2031-12-31",
         "territories": ["FR"], "outlets": ["web"]}]}],
     "programs": [
      \{"id": "harbor", "title": "The Harbor at Night", "ingredients": ["reels", "song"]},
      \{"id": "quay", "title": "On the Quay", "ingredients": ["reels"],
       "exclusives": [
        \{"id": "X-1", "party": "Nordlicht", "from": "2020-01-01", "through": "2027-01-01",
         "territories": ["world"], "outlets": ["all"]},
        \{"id": "X-9", "party": "Nordlicht", "from": "2029-01-01", "through": "forever",
         "territories": ["world"], "outlets": ["all"]}]}]}
    """
  expected = """
    harbor: The Harbor at Night
      cleared everywhere 2027-01-01 to 2027-06-30
    quay: On the Quay
      cleared everywhere 2027-01-02 to 2027-12-31
    to license: footage reels (harbor, quay)
      tv in FR
        2028-02-29 to 2028-02-29
          license L-2 from Tern Films for footage reels runs 2026-01-01 to 2028-02-28
          license L-3 from Tern Films for footage reels runs 2028-03-01 to 2028-10-31
        2028-11-01 to 2028-12-31
          license L-3 from Tern Films for footage reels runs 2028-03-01 to 2028-10-31
      web in FR
        2028-02-29 to 2028-02-29
          license L-2 from Tern Films for footage reels runs 2026-01-01 to 2028-02-28
          license L-3 from Tern Films for footage reels runs 2028-03-01 to 2028-10-31
        2028-11-01 to 2028-12-31
          license L-3 from Tern Films for footage reels runs 2028-03-01 to 2028-10-31
    to license: music song (harbor)
      tv in FR
        2027-07-01 to 2028-12-31
          license L-1 from Gull Music for music song runs 2026-01-01 to 2027-06-30
      web in FR
        2027-07-01 to 2028-12-31
          license L-1 from Gull Music for music song runs 2026-01-01 to 2027-06-30
    to release: exclusive X-2 sold to Peak Plus for footage reels (harbor, quay)
      tv in FR
        2028-01-01 to 2028-06-30
      web in FR
        2028-01-01 to 2028-12-31
    to release: exclusive X-1 sold to Nordlicht for program quay (quay)
      tv in FR
        2027-01-01 to 2027-01-01
      web in FR
        2027-01-01 to 2027-01-01
    0 of 2 programs cleared throughout. 2 ingredients to license and 2 exclusives to release.
    """
  dates = "--from 2027-01-01 --through 2028-12-31"
  with_catalog(source, () => {
    expect run_command("plan catalog -t FR {dates}") == printed(expected, exit_code: 1)
  })
}

test "a gap names the nearest licenses, or else all of them" with scenarios {
  source = """
    \{"territories": ["GB", "FR", "DE", "US"], "regions": \{"EU": ["FR", "DE"]},
     "outlets": ["tv", "web"],
     "ingredients": [
      \{"id": "song", "kind": "music", "licenses": [
        \{"id": "L-2023", "party": "Gull Music", "from": "2023-01-01", "through": "2023-12-31",
         "territories": ["world"], "outlets": ["all"]},
        \{"id": "L-2024", "party": "Gull Music", "from": "2024-01-01", "through": "2024-12-31",
         "territories": ["world"], "outlets": ["all"]},
        \{"id": "L-2025", "party": "Gull Music", "from": "2025-01-01", "through": "2025-12-31",
         "territories": ["world"], "outlets": ["all"]},
        \{"id": "M-1", "party": "Editions Merle", "from": "2025-06-01", "through": "2025-12-31",
         "territories": ["EU"], "outlets": ["all"]},
        \{"id": "L-2029", "party": "Gull Music", "from": "2029-01-01", "through": "2029-12-31",
         "territories": ["world"], "outlets": ["all"]},
        \{"id": "L-2030", "party": "Gull Music", "from": "2030-01-01", "through": "2030-12-31",
         "territories": ["world"], "outlets": ["all"]}]},
      \{"id": "band", "kind": "performance", "licenses": [
        \{"id": "B-1", "party": "The Palais Band", "from": "2010-01-01", "through": "2012-12-31",
         "territories": ["GB"], "outlets": ["all"]},
        \{"id": "B-2", "party": "The Palais Band", "from": "2013-01-01", "through": "2015-12-31",
         "territories": ["world"], "outlets": ["tv"]}]},
      \{"id": "organ", "kind": "music", "licenses": []}],
     "programs": [
      \{"id": "fair", "title": "The County Fair", "ingredients": ["song", "band", "organ"]}]}
    """
  expected = """
    fair: The County Fair
      no day is cleared everywhere
    to license: music song (fair)
      web in FR
        2027-01-01 to 2027-12-31
          license L-2025 from Gull Music for music song runs 2025-01-01 to 2025-12-31
          license M-1 from Editions Merle for music song runs 2025-06-01 to 2025-12-31
          license L-2029 from Gull Music for music song runs 2029-01-01 to 2029-12-31
      web in US
        2027-01-01 to 2027-12-31
          license L-2025 from Gull Music for music song runs 2025-01-01 to 2025-12-31
          license L-2029 from Gull Music for music song runs 2029-01-01 to 2029-12-31
    to license: performance band (fair)
      web in FR, US
        2027-01-01 to 2027-12-31
          license B-1 from The Palais Band for performance band is only for GB
          license B-2 from The Palais Band for performance band is only for tv
    to license: music organ (fair)
      web in FR, US
        2027-01-01 to 2027-12-31
          music organ has no license at all
    0 of 1 program cleared throughout. 3 ingredients to license and 0 exclusives to release.
    """
  dates = "--from 2027-01-01 --through 2027-12-31"
  with_catalog(source, () => {
    expect run_command("plan catalog -t FR -t US -o web {dates}") == printed(expected, exit_code: 1)
  })
}

test "a request may except a territory, and need nothing" with scenarios {
  expected = """
    harbor: The Harbor at Night
      cleared throughout
    1 of 1 program cleared throughout. 0 ingredients to license and 0 exclusives to release.
    """
  dates = "--from 2027-10-01 --through 2030-12-31"
  with_catalog(three_programs, () => {
    expect run_command("plan catalog -p harbor -t world --except US -o all {dates}")
      == printed(expected)
  })
}

test "a request may run forever" with scenarios {
  expected = """
    summit: Nine Days to the Summit
      no day is cleared everywhere
    silent: The Silent Climb
      cleared throughout
    to license: music tide-song (summit)
      tv in GB, FR, DE
        2031-01-01 onward
          license L-3 from Gull Music for music tide-song runs 2028-01-01 to 2030-12-31
      tv in US
        2029-01-01 onward
          license L-2 from Gull Music for music tide-song runs 2026-01-01 to 2027-12-31
          license L-3 from Gull Music for music tide-song excepts US
    1 of 2 programs cleared throughout. 1 ingredient to license and 0 exclusives to release.
    """
  dates = "--from 2029-01-01 --through forever"
  with_catalog(three_programs, () => {
    expect run_command("plan catalog -p summit -p silent -o tv {dates}")
      == printed(expected, exit_code: 1)
  })
}

test "a buyer's exclusive lifts nobody else's, and is no license" with scenarios {
  source = """
    \{"territories": ["GB", "FR", "DE", "US"], "regions": \{"EU": ["FR", "DE"]},
     "outlets": ["tv", "web"],
     "ingredients": [
      \{"id": "reels", "kind": "footage", "licenses": [
        \{"id": "L-1", "party": "Tern Films", "from": "2026-01-01", "through": "2027-10-31",
         "territories": ["world"], "outlets": ["all"]}]}],
     "programs": [
      \{"id": "harbor", "title": "The Harbor at Night", "ingredients": ["reels"],
       "exclusives": [
        \{"id": "X-1", "party": "Nordlicht", "from": "2026-01-01", "through": "2028-12-31",
         "territories": ["EU"], "outlets": ["all"]},
        \{"id": "X-1", "party": "Peak Plus", "from": "2027-03-01", "through": "2027-03-31",
         "territories": ["DE"], "outlets": ["all"]}]}]}
    """
  expected = """
    harbor: The Harbor at Night
      cleared everywhere 2027-01-01 to 2027-02-28
      cleared everywhere 2027-04-01 to 2027-10-31
    to license: footage reels (harbor)
      web in FR, DE
        2027-11-01 to 2027-12-31
          license L-1 from Tern Films for footage reels runs 2026-01-01 to 2027-10-31
    to release: exclusive X-1 sold to Peak Plus for program harbor (harbor)
      web in DE
        2027-03-01 to 2027-03-31
    0 of 1 program cleared throughout. 1 ingredient to license and 1 exclusive to release.
    """
  dates = "--from 2027-01-01 --through 2027-12-31"
  with_catalog(source, () => {
    expect run_command("plan catalog -t EU -o web --buyer Nordlicht {dates}")
      == printed(expected, exit_code: 1)
  })
}

test "a buyer that matches no party gets no warning, and lifts nothing" with scenarios {
  expected = """
    harbor: The Harbor at Night
      cleared everywhere 2027-01-01 to 2027-03-31
      cleared everywhere 2027-10-01 to 2027-12-31
    to release: exclusive X-1 sold to Nordlicht for program harbor (harbor)
      web in FR, DE
        2027-04-01 to 2027-09-30
    0 of 1 program cleared throughout. 0 ingredients to license and 1 exclusive to release.
    """
  with_catalog(two_exclusives, () => {
    expect run_command(
      "plan catalog -p harbor -t EU -o web --buyer nordlicht --from 2027-01-01 --through 2027-12-31"
    ) == printed(expected, exit_code: 1)
  })
}

test "a request with a slip in it gets no plan" with scenarios {
  year = "--from 2027-01-01 --through 2027-12-31"
  with_tool(() => {
    expect run_command("plan catalog -t GB -t FR --except EU {year}")
      == refused("catalog: the request: FR is granted, but all of it is excepted")
    expect run_command("plan catalog --except world {year}")
      == refused("catalog: the request: world is granted, but all of it is excepted")
    expect run_command("plan catalog -t FR -t FR {year}")
      == refused("catalog: the request: the territory or region FR is listed twice")
    expect run_command("plan catalog -o radio {year}")
      == refused("catalog: the request: there's no outlet named radio")
    expect run_command("plan catalog -p pier {year}")
      == refused("catalog: there's no program named pier")
    expect run_command("plan catalog --buyer= {year}")
      == refused("--buyer: must be one line of printable text, and not blank (see --help)")
    expect run_command("plan missing {year}") == refused(`"missing": no such file or folder`)
    expect run_command("plan bad -p fair {year}") == run_command("windows bad")
  })
}

test "a request can't except a region that it has no part of" with scenarios {
  year = "--from 2027-01-01 --through 2027-12-31"
  with_catalog(with_places(`["world"]`, `["GB"]`), () => {
    expect run_command("plan catalog -t FR -t DE --except Nordics {year}")
      == refused("catalog: the request: Nordics is excepted, but none of it is granted")
  })
}

test "a request whose dates make no sense gets no plan" with scenarios {
  with_tool(() => {
    expect run_command("plan catalog --from 2027-02-29 --through forever")
      == refused("--from must be a date, such as 2026-01-02 (see --help)")
    expect run_command("plan catalog --from 0000-12-31 --through forever")
      == refused("--from: must be in the year 1 or later (see --help)")
    expect run_command("plan catalog --from 2027-01-01 --through never")
      == refused(`--through must be a date such as 2027-12-31, or "forever" (see --help)`)
    expect run_command("plan catalog --from 2027-01-02 --through 2027-01-01")
      == refused("the request ends before it starts (see --help)")
    expect run_command("plan catalog --from 2027-01-01")
      == refused("--through is needed (see --help)")
  })
}
