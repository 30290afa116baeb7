// Runs `windows` through the real main.
import server/scenarios { run_command }
import ../main { printed, refused, with_catalog, with_places, with_tool }

// A catalog of one program, which uses the footage reels and any other ingredients that are named.
fn harbor(ingredients: Str, used: Str, exclusives: Str, reels_exclusives: Str = "") -> Text {
  """
    \{"territories": ["GB", "FR", "DE", "US"], "regions": \{"EU": ["FR", "DE"]},
     "outlets": ["tv", "web"],
     "ingredients": [{ingredients}
       \{"id": "reels", "kind": "footage", "exclusives": [{reels_exclusives}], "licenses": [
         \{"id": "L-1", "party": "Tern Films", "territories": ["world"], "outlets": ["all"],
          "from": "2026-01-01", "through": "2030-12-31"}]}],
     "programs": [\{"id": "harbor", "title": "The Harbor at Night", "ingredients": [{used}],
       "exclusives": [{exclusives}]}]}
    """
}

const with_a_past = """
  \{"territories": ["GB", "FR", "DE"], "regions": \{"EU": ["FR", "DE"]},
   "outlets": ["broadcast", "streaming"],
   "ingredients": [
    \{"id": "harbor-reels", "kind": "footage", "licenses": [
      \{"id": "L-1", "party": "Tern Films", "from": "2025-01-01", "through": "2032-12-31",
       "territories": ["world"], "outlets": ["all"]}]},
    \{"id": "tide-song", "kind": "music", "licenses": [
      \{"id": "L-2", "party": "Gull Music", "from": "2026-01-01", "through": "2027-12-31",
       "territories": ["world"], "outlets": ["all"]},
      \{"id": "L-3", "party": "Gull Music", "from": "2028-01-01", "through": "2030-12-31",
       "territories": ["world"], "outlets": ["all"]}]},
    \{"id": "fair-reels", "kind": "footage", "licenses": [
      \{"id": "L-4", "party": "County Film Unit", "from": "1998-01-01", "through": "2002-12-31",
       "territories": ["GB"], "outlets": ["all"]},
      \{"id": "L-5", "party": "County Film Unit", "from": "2010-01-01", "through": "2012-12-31",
       "territories": ["FR"], "outlets": ["all"]},
      \{"id": "L-6", "party": "County Film Unit", "from": "2020-01-01", "through": "forever",
       "territories": ["world"], "outlets": ["all"]}]},
    \{"id": "last-waltz", "kind": "music", "licenses": [
      \{"id": "L-7", "party": "Editions Merle", "from": "2026-07-01", "through": "2030-06-30",
       "territories": ["world"], "except": ["EU"], "outlets": ["all"]}]}],
   "programs": [
    \{"id": "harbor", "title": "The Harbor at Night", "ingredients": ["harbor-reels", "tide-song"],
     "exclusives": [
      \{"id": "X-1", "party": "Nordlicht", "from": "2027-04-01", "through": "2027-09-30",
       "territories": ["EU"], "outlets": ["streaming"]}]},
    \{"id": "fair", "title": "The County Fair", "ingredients": ["fair-reels"]},
    \{"id": "ballroom", "title": "Saturday at the Palais",
     "ingredients": ["harbor-reels", "last-waltz"]}]}
  """

test "windows are listed with their contracts, and like territories are grouped" with scenarios {
  expected = """
    harbor: The Harbor at Night
      streaming in GB
        2026-01-01 to 2030-12-31
          opens with license L-102 from Gull Music for music tide-song
          closes with license L-103 from Gull Music for music tide-song
      streaming in FR, DE
        2026-01-01 to 2027-03-31
          opens with license L-102 from Gull Music for music tide-song
          closes before exclusive X-105 sold to Nordlicht for program harbor
        2027-10-01 to 2030-12-31
          opens after exclusive X-105 sold to Nordlicht for program harbor
          closes with license L-103 from Gull Music for music tide-song
      streaming in US
        2026-01-01 to 2027-12-31
          opens with license L-102 from Gull Music for music tide-song
          closes with license L-102 from Gull Music for music tide-song
    """
  with_tool(() => {
    expect run_command("windows catalog -p harbor -o streaming") == printed(expected)
  })
}

test "territories with the same lines in another order get their own heading" with scenarios {
  source = """
    \{"territories": ["GB", "FR", "DE", "US"], "regions": \{"EU": ["FR", "DE"]},
     "outlets": ["tv", "web"],
     "ingredients": [
      \{"id": "song", "kind": "music", "licenses": [
        \{"id": "A", "party": "Gull Music", "from": "2026-01-01", "through": "forever",
         "territories": ["GB"], "outlets": ["all"]},
        \{"id": "B", "party": "Tern Films", "from": "2026-01-01", "through": "forever",
         "territories": ["world"], "outlets": ["all"]},
        \{"id": "A", "party": "Gull Music", "from": "2026-01-01", "through": "forever",
         "territories": ["EU"], "outlets": ["all"]}]}],
     "programs": [
      \{"id": "harbor", "title": "The Harbor at Night", "ingredients": ["song"]}]}
    """
  expected = """
    harbor: The Harbor at Night
      tv in GB
        2026-01-01 onward
          opens with license A from Gull Music for music song
          opens with license B from Tern Films for music song
      tv in FR, DE
        2026-01-01 onward
          opens with license B from Tern Films for music song
          opens with license A from Gull Music for music song
      tv in US
        2026-01-01 onward
          opens with license B from Tern Films for music song
    """
  with_catalog(source, () => {
    expect run_command("windows catalog -o tv") == printed(expected)
  })
}

test "episodes that share a long theme each get their own territories' windows" with scenarios {
  var entries = List<Text>()
  for code in ["GB", "FR", "DE"] {
    for year in 2018..=2029 {
      if code == "DE" and year == 2027 { continue }
      entries.push("""
        \{"id": "T", "party": "Gull Music", "from": "{year}-01-01", "through": "{year}-12-31",
         "territories": ["{code}"], "outlets": ["all"]}
        """)
    }
  }

  source = """
    \{"territories": ["GB", "FR", "DE", "US"], "regions": \{"EU": ["FR", "DE"]},
     "outlets": ["tv", "web"],
     "ingredients": [
      \{"id": "theme", "kind": "music", "licenses": [{entries.join(", ")}]},
      \{"id": "reel-2", "kind": "footage", "licenses": [
        \{"id": "F-2", "party": "Tern Films", "from": "2019-05-01", "through": "forever",
         "territories": ["world"], "outlets": ["all"]}]}],
     "programs": [
      \{"id": "e1", "title": "Episode 1", "ingredients": ["theme"]},
      \{"id": "e2", "title": "Episode 2", "ingredients": ["reel-2", "theme"],
       "exclusives": [
        \{"id": "X-1", "party": "Nordlicht", "from": "2029-01-01", "through": "forever",
         "territories": ["FR"], "outlets": ["all"]}]}]}
    """
  expected = """
    e1: Episode 1
      web in GB, FR
        2018-01-01 to 2029-12-31
          opens with license T from Gull Music for music theme
          closes with license T from Gull Music for music theme
      web in DE
        2018-01-01 to 2026-12-31
          opens with license T from Gull Music for music theme
          closes with license T from Gull Music for music theme
        2028-01-01 to 2029-12-31
          opens with license T from Gull Music for music theme
          closes with license T from Gull Music for music theme
      web in US
        never
          license T from Gull Music for music theme is only for GB, FR, DE
    e2: Episode 2
      web in GB
        2019-05-01 to 2029-12-31
          opens with license F-2 from Tern Films for footage reel-2
          closes with license T from Gull Music for music theme
      web in FR
        2019-05-01 to 2028-12-31
          opens with license F-2 from Tern Films for footage reel-2
          closes before exclusive X-1 sold to Nordlicht for program e2
      web in DE
        2019-05-01 to 2026-12-31
          opens with license F-2 from Tern Films for footage reel-2
          closes with license T from Gull Music for music theme
        2028-01-01 to 2029-12-31
          opens with license T from Gull Music for music theme
          closes with license T from Gull Music for music theme
      web in US
        never
          license T from Gull Music for music theme is only for GB, FR, DE
    """
  with_catalog(source, () => {
    expect run_command("windows catalog -o web") == printed(expected)
  })
}

test "a program may have no window, or one with no end" with scenarios {
  expected = """
    fair: The County Fair
      broadcast in US
        never
          music steam-organ has no license at all
    fair-silent: The County Fair (silent cut)
      broadcast in US
        2020-01-01 onward
          opens with license L-501 from County Film Unit for footage fair-reels
    """
  with_tool(() => {
    expect run_command("windows catalog -p fair-silent -p fair -t US -o broadcast")
      == printed(expected)
  })
}

test "an excepted region may be partly granted, and exceptions may overlap" with scenarios {
  expected = """
    harbor: The Harbor at Night
      tv in GB
        2026-01-01 to 2028-12-31
          opens with license L-1 from Gull Music for music tide-song
          closes before exclusive X-1 sold to Nordlicht for program harbor
      tv in FR, DE
        2026-01-01 to 2030-12-31
          opens with license L-1 from Gull Music for music tide-song
          closes with license L-1 from Gull Music for music tide-song
      tv in DK
        never
          license L-1 from Gull Music for music tide-song excepts Nordics
      tv in NO
        never
          license L-1 from Gull Music for music tide-song is only for GB, EU
    """
  source = with_places(`["GB", "EU"], "except": ["Nordics"]`, `["world"], "except": ["EU", "DE"]`)
  with_catalog(source, () => {
    expect run_command("windows catalog -o tv") == printed(expected)
  })
}

test "a never gives just the ingredients with no license there, and splits headings"
    with scenarios {
  song_and_band = """
    \{"id": "song", "kind": "music", "licenses": [
      \{"id": "L-2", "party": "Gull Music", "territories": ["world"], "except": ["EU"],
       "outlets": ["all"], "from": "2026-01-01", "through": "2027-12-31"},
      \{"id": "L-3", "party": "Gull Music", "territories": ["GB"],
       "outlets": ["all"], "from": "2028-01-01", "through": "2029-12-31"}]},
    \{"id": "band", "kind": "performance", "licenses": [
      \{"id": "L-4", "party": "The Palais Band", "territories": ["world"],
       "outlets": ["tv"], "from": "2026-01-01", "through": "forever"}]},
    """
  sold = """
    \{"id": "X-1", "party": "Nordlicht", "territories": ["world"],
     "outlets": ["all"], "from": "2027-01-01", "through": "2027-12-31"}
    """
  expected = """
    harbor: The Harbor at Night
      web in GB, US
        never
          license L-4 from The Palais Band for performance band is only for tv
      web in FR, DE
        never
          license L-2 from Gull Music for music song excepts EU
          license L-3 from Gull Music for music song is only for GB
          license L-4 from The Palais Band for performance band is only for tv
    """
  with_catalog(harbor(song_and_band, `"reels", "song", "band"`, sold), () => {
    expect run_command("windows catalog -o web") == printed(expected)
  })
}

test "a never with no common day gives the dates of the licenses there" with scenarios {
  song = """
    \{"id": "song", "kind": "music", "licenses": [
      \{"id": "L-2", "party": "Gull Music", "territories": ["world"],
       "outlets": ["all"], "from": "2020-01-01", "through": "2025-12-31"},
      \{"id": "L-3", "party": "Gull Music", "territories": ["US"],
       "outlets": ["all"], "from": "2026-01-01", "through": "2030-12-31"},
      \{"id": "L-4", "party": "Gull Music", "territories": ["world"],
       "outlets": ["all"], "from": "2031-01-01", "through": "forever"}]},
    """
  sold = """
    \{"id": "X-1", "party": "Nordlicht", "territories": ["GB"],
     "outlets": ["all"], "from": "2027-01-01", "through": "2027-12-31"}
    """
  expected = """
    harbor: The Harbor at Night
      tv in GB, FR
        never
          no day has every ingredient licensed
          license L-1 from Tern Films for footage reels runs 2026-01-01 to 2030-12-31
          license L-2 from Gull Music for music song runs 2020-01-01 to 2025-12-31
          license L-4 from Gull Music for music song runs 2031-01-01 onward
    """
  with_catalog(harbor(song, `"reels", "song"`, sold), () => {
    expect run_command("windows catalog -t GB -t FR -o tv") == printed(expected)
  })
}

test "a never that has licensed days gives the exclusives that close them" with scenarios {
  on_program = """
    \{"id": "X-1", "party": "Nordlicht", "territories": ["world"],
     "outlets": ["all"], "from": "2024-01-01", "through": "2025-12-31"},
    \{"id": "X-2", "party": "Nordlicht", "territories": ["world"],
     "outlets": ["web"], "from": "2025-06-01", "through": "2027-12-31"}
    """
  on_reels = """
    \{"id": "X-3", "party": "Peak Plus", "territories": ["EU"],
     "outlets": ["all"], "from": "2028-01-01", "through": "forever"}
    """
  expected = """
    harbor: The Harbor at Night
      web in GB
        2028-01-01 to 2030-12-31
          opens after exclusive X-2 sold to Nordlicht for program harbor
          closes with license L-1 from Tern Films for footage reels
      web in DE
        never
          exclusive X-2 sold to Nordlicht for program harbor runs 2025-06-01 to 2027-12-31
          exclusive X-3 sold to Peak Plus for footage reels runs 2028-01-01 onward
    """
  with_catalog(harbor("", `"reels"`, on_program, on_reels), () => {
    expect run_command("windows catalog -t GB -t DE -o web") == printed(expected)
  })
}

test "a window is kept whole through its last day, and left out after it" with scenarios {
  on_last_day = """
    harbor: The Harbor at Night
      streaming in FR
        2026-01-01 to 2027-03-31
          opens with license L-2 from Gull Music for music tide-song
          closes before exclusive X-1 sold to Nordlicht for program harbor
        2027-10-01 to 2030-12-31
          opens after exclusive X-1 sold to Nordlicht for program harbor
          closes with license L-3 from Gull Music for music tide-song
    """
  a_day_later = """
    harbor: The Harbor at Night
      streaming in FR
        2027-10-01 to 2030-12-31
          opens after exclusive X-1 sold to Nordlicht for program harbor
          closes with license L-3 from Gull Music for music tide-song
    """
  command = "windows catalog -p harbor -t FR -o streaming"
  with_catalog(with_a_past, () => {
    expect run_command("{command} --from 2027-03-31") == printed(on_last_day)
    expect run_command("{command} --from 2027-04-01") == printed(a_day_later)
  })
}

test "territories that differ only in what's left out share a heading" with scenarios {
  from_2012 = """
    fair: The County Fair
      broadcast in GB, DE
        2020-01-01 onward
          opens with license L-6 from County Film Unit for footage fair-reels
      broadcast in FR
        2010-01-01 to 2012-12-31
          opens with license L-5 from County Film Unit for footage fair-reels
          closes with license L-5 from County Film Unit for footage fair-reels
        2020-01-01 onward
          opens with license L-6 from County Film Unit for footage fair-reels
    """
  from_the_last_day = """
    fair: The County Fair
      streaming in GB, DE
        2020-01-01 onward
          opens with license L-6 from County Film Unit for footage fair-reels
    """
  with_catalog(with_a_past, () => {
    expect run_command("windows catalog -p fair -o broadcast --from 2012-12-31")
      == printed(from_2012)
    expect run_command("windows catalog -p fair -t GB -t DE -o streaming --from 9999-12-31")
      == printed(from_the_last_day)
  })
}

test "every program, territory and outlet has an answer from a date" with scenarios {
  expected = """
    harbor: The Harbor at Night
      broadcast in GB, FR, DE
        2026-01-01 to 2030-12-31
          opens with license L-2 from Gull Music for music tide-song
          closes with license L-3 from Gull Music for music tide-song
      streaming in GB
        2026-01-01 to 2030-12-31
          opens with license L-2 from Gull Music for music tide-song
          closes with license L-3 from Gull Music for music tide-song
      streaming in FR, DE
        2027-10-01 to 2030-12-31
          opens after exclusive X-1 sold to Nordlicht for program harbor
          closes with license L-3 from Gull Music for music tide-song
    fair: The County Fair
      broadcast in GB, FR, DE
        2020-01-01 onward
          opens with license L-6 from County Film Unit for footage fair-reels
      streaming in GB, FR, DE
        2020-01-01 onward
          opens with license L-6 from County Film Unit for footage fair-reels
    ballroom: Saturday at the Palais
      broadcast in GB
        2026-07-01 to 2030-06-30
          opens with license L-7 from Editions Merle for music last-waltz
          closes with license L-7 from Editions Merle for music last-waltz
      broadcast in FR, DE
        never
          license L-7 from Editions Merle for music last-waltz excepts EU
      streaming in GB
        2026-07-01 to 2030-06-30
          opens with license L-7 from Editions Merle for music last-waltz
          closes with license L-7 from Editions Merle for music last-waltz
      streaming in FR, DE
        never
          license L-7 from Editions Merle for music last-waltz excepts EU
    """
  with_catalog(with_a_past, () => {
    expect run_command("windows catalog --from 2029-01-08") == printed(expected)
  })
}

test "a never whose windows have all closed says why, and one that had none keeps its reasons"
    with scenarios {
  expected = """
    ballroom: Saturday at the Palais
      broadcast in GB
        never
          license L-1 from Tern Films for footage harbor-reels runs 2025-01-01 to 2032-12-31
          license L-7 from Editions Merle for music last-waltz runs 2026-07-01 to 2030-06-30
      broadcast in FR, DE
        never
          license L-7 from Editions Merle for music last-waltz excepts EU
    """
  with_catalog(with_a_past, () => {
    expect run_command("windows catalog -p ballroom -o broadcast --from 2033-01-01")
      == printed(expected)
  })
}

test "from a date, each territory's never has its own kind of reason" with scenarios {
  source = """
    \{"territories": ["GB", "FR", "DE", "US"], "regions": \{"EU": ["FR", "DE"]},
     "outlets": ["tv", "web"],
     "ingredients": [
      \{"id": "reels", "kind": "footage", "licenses": [
        \{"id": "L-1", "party": "Tern Films", "from": "2020-01-01", "through": "2028-12-31",
         "territories": ["world"], "outlets": ["all"]}]},
      \{"id": "song", "kind": "music", "licenses": [
        \{"id": "L-2", "party": "Gull Music", "from": "2018-01-01", "through": "2021-12-31",
         "territories": ["world"], "outlets": ["all"]},
        \{"id": "L-3", "party": "Gull Music", "from": "2022-01-01", "through": "2025-12-31",
         "territories": ["world"], "outlets": ["all"]},
        \{"id": "L-4", "party": "Gull Music", "from": "2029-01-01", "through": "2030-12-31",
         "territories": ["FR"], "outlets": ["all"]},
        \{"id": "L-5", "party": "Editions Merle", "from": "2026-01-01", "through": "2030-12-31",
         "territories": ["DE"], "outlets": ["all"]}]}],
     "programs": [
      \{"id": "harbor", "title": "The Harbor at Night", "ingredients": ["reels", "song"],
       "exclusives": [
        \{"id": "X-1", "party": "Nordlicht", "from": "2020-01-01", "through": "2020-12-31",
         "territories": ["DE"], "outlets": ["all"]},
        \{"id": "X-2", "party": "Nordlicht", "from": "2026-06-01", "through": "forever",
         "territories": ["DE"], "outlets": ["all"]}]}]}
    """
  expected = """
    harbor: The Harbor at Night
      tv in GB, US
        never
          license L-3 from Gull Music for music song runs 2022-01-01 to 2025-12-31
          license L-4 from Gull Music for music song is only for FR
          license L-5 from Editions Merle for music song is only for DE
      tv in FR
        never
          no day from 2027-01-09 on has every ingredient licensed
          license L-1 from Tern Films for footage reels runs 2020-01-01 to 2028-12-31
          license L-4 from Gull Music for music song runs 2029-01-01 to 2030-12-31
      tv in DE
        never
          exclusive X-2 sold to Nordlicht for program harbor runs 2026-06-01 onward
    """
  with_catalog(source, () => {
    expect run_command("windows catalog -o tv --from 2027-01-09") == printed(expected)
  })
}

test "only windows takes a date to start from, and only one that makes sense" with scenarios {
  with_catalog(with_a_past, () => {
    for date in ["2027-02-29", "forever"] {
      expect run_command("windows catalog --from {date}")
        == refused("--from must be a date, such as 2026-01-02 (see --help)")
    }

    expect run_command("windows catalog --from 0000-12-31")
      == refused("--from: must be in the year 1 or later (see --help)")
    expect run_command("windows catalog --from 2027-01-08 --from 2027-01-08")
      == refused("--from was given twice (see --help)")
    for command in ["compare catalog", "check catalog -p fair -t GB -o broadcast -d 2027-01-08"] {
      expect run_command("{command} --from 2027-01-08")
        == refused("unknown option --from (see --help)")
    }

    expect run_command("windows --help").stdout.contains("--from YYYY-MM-DD")
  })
}
