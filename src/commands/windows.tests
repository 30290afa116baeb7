// Runs `windows` through the real main.
import server/scenarios { run_command }
import ../main { printed, with_catalog }

test "territories with the same lines in another order get their own heading" with scenarios {
  source = """
    \{"territories": ["GB", "FR", "DE", "US"], "regions": \{"EU": ["FR", "DE"]},
     "outlets": ["tv", "web"],
     "ingredients": [
      \{"id": "song", "kind": "music", "licenses": [
        \{"id": "A", "party": "Gull Music", "from": "2026-01-01", "through": "forever",
         "territories": ["GB"], "outlets": ["all"]},
        \{"id": "B", "party": "Tern Films", "from": "2026-01-01", "through": "forever",
         "territories": ["world"], "outlets": ["all"]},
        \{"id": "A", "party": "Gull Music", "from": "2026-01-01", "through": "forever",
         "territories": ["EU"], "outlets": ["all"]}]}],
     "programs": [
      \{"id": "harbor", "title": "The Harbor at Night", "ingredients": ["song"]}]}
    """
  expected = """
    harbor: The Harbor at Night
      tv in GB
        2026-01-01 onward
          opens with license A from Gull Music for music song
          opens with license B from Tern Films for music song
      tv in FR, DE
        2026-01-01 onward
          opens with license B from Tern Films for music song
          opens with license A from Gull Music for music song
      tv in US
        2026-01-01 onward
          opens with license B from Tern Films for music song
    """
  with_catalog(source, () => {
    expect run_command("windows catalog -o tv") == printed(expected)
  })
}

test "episodes that share a long theme each get their own territories' windows" with scenarios {
  var entries = List<Text>()
  for code in ["GB", "FR", "DE"] {
    for year in 2018..=2029 {
      if code == "DE" and year == 2027 { continue }
      entries.push("""
        \{"id": "T", "party": "Gull Music", "from": "{year}-01-01", "through": "{year}-12-31",
         "territories": ["{code}"], "outlets": ["all"]}
        """)
    }
  }

  source = """
    \{"territories": ["GB", "FR", "DE", "US"], "regions": \{"EU": ["FR", "DE"]},
     "outlets": ["tv", "web"],
     "ingredients": [
      \{"id": "theme", "kind": "music", "licenses": [{entries.join(", ")}]},
      \{"id": "reel-2", "kind": "footage", "licenses": [
        \{"id": "F-2", "party": "Tern Films", "from": "2019-05-01", "through": "forever",
         "territories": ["world"], "outlets": ["all"]}]}],
     "programs": [
      \{"id": "e1", "title": "Episode 1", "ingredients": ["theme"]},
      \{"id": "e2", "title": "Episode 2", "ingredients": ["reel-2", "theme"],
       "exclusives": [
        \{"id": "X-1", "party": "Nordlicht", "from": "2029-01-01", "through": "forever",
         "territories": ["FR"], "outlets": ["all"]}]}]}
    """
  expected = """
    e1: Episode 1
      web in GB, FR
        2018-01-01 to 2029-12-31
          opens with license T from Gull Music for music theme
          closes with license T from Gull Music for music theme
      web in DE
        2018-01-01 to 2026-12-31
          opens with license T from Gull Music for music theme
          closes with license T from Gull Music for music theme
        2028-01-01 to 2029-12-31
          opens with license T from Gull Music for music theme
          closes with license T from Gull Music for music theme
      web in US
        never
          license T from Gull Music for music theme is only for GB, FR, DE
    e2: Episode 2
      web in GB
        2019-05-01 to 2029-12-31
          opens with license F-2 from Tern Films for footage reel-2
          closes with license T from Gull Music for music theme
      web in FR
        2019-05-01 to 2028-12-31
          opens with license F-2 from Tern Films for footage reel-2
          closes before exclusive X-1 sold to Nordlicht for program e2
      web in DE
        2019-05-01 to 2026-12-31
          opens with license F-2 from Tern Films for footage reel-2
          closes with license T from Gull Music for music theme
        2028-01-01 to 2029-12-31
          opens with license T from Gull Music for music theme
          closes with license T from Gull Music for music theme
      web in US
        never
          license T from Gull Music for music theme is only for GB, FR, DE
    """
  with_catalog(source, () => {
    expect run_command("windows catalog -o web") == printed(expected)
  })
}

test "from a date, each territory's never has its own kind of reason" with scenarios {
  source = """
    \{"territories": ["GB", "FR", "DE", "US"], "regions": \{"EU": ["FR", "DE"]},
     "outlets": ["tv", "web"],
     "ingredients": [
      \{"id": "reels", "kind": "footage", "licenses": [
        \{"id": "L-1", "party": "Tern Films", "from": "2020-01-01", "through": "2028-12-31",
         "territories": ["world"], "outlets": ["all"]}]},
      \{"id": "song", "kind": "music", "licenses": [
        \{"id": "L-2", "party": "Gull Music", "from": "2018-01-01", "through": "2021-12-31",
         "territories": ["world"], "outlets": ["all"]},
        \{"id": "L-3", "party": "Gull Music", "from": "2022-01-01", "through": "2025-12-31",
         "territories": ["world"], "outlets": ["all"]},
        \{"id": "L-4", "party": "Gull Music", "from": "2029-01-01", "through": "2030-12-31",
         "territories": ["FR"], "outlets": ["all"]},
        \{"id": "L-5", "party": "Editions Merle", "from": "2026-01-01", "through": "2030-12-31",
         "territories": ["DE"], "outlets": ["all"]}]}],
     "programs": [
      \{"id": "harbor", "title": "The Harbor at Night", "ingredients": ["reels", "song"],
       "exclusives": [
        \{"id": "X-1", "party": "Nordlicht", "from": "2020-01-01", "through": "2020-12-31",
         "territories": ["DE"], "outlets": ["all"]},
        \{"id": "X-2", "party": "Nordlicht", "from": "2026-06-01", "through": "forever",
         "territories": ["DE"], "outlets": ["all"]}]}]}
    """
  expected = """
    harbor: The Harbor at Night
      tv in GB, US
        never
          license L-3 from Gull Music for music song runs 2022-01-01 to 2025-12-31
          license L-4 from Gull Music for music song is only for FR
          license L-5 from Editions Merle for music song is only for DE
      tv in FR
        never
          no day from 2027-01-09 on has every ingredient licensed
          license L-1 from Tern Films for footage reels runs 2020-01-01 to 2028-12-31
          license L-4 from Gull Music for music song runs 2029-01-01 to 2030-12-31
      tv in DE
        never
          exclusive X-2 sold to Nordlicht for program harbor runs 2026-06-01 onward
    """
  with_catalog(source, () => {
    expect run_command("windows catalog -o tv --from 2027-01-09") == printed(expected)
  })
}
