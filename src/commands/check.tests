// Runs `check` through the real main.
import server/scenarios { run_command }
import ../main { printed, two_exclusives, with_catalog }

test "a showing's window runs over a renewal, up to an ingredient's exclusive" with scenarios {
  expected = """
    cleared, in the window 2026-01-01 to 2029-06-30
    """
  with_catalog(two_exclusives, () => {
    expect run_command("check catalog -p harbor -t US -o web -d 2028-01-01") == printed(expected)
  })
}

test "two parties' licenses with one id each get their own reason" with scenarios {
  source = """
    \{"territories": ["GB", "FR", "DE", "US"], "regions": \{"EU": ["FR", "DE"]},
     "outlets": ["tv", "web"],
     "ingredients": [
      \{"id": "song", "kind": "music", "licenses": [
        \{"id": "1", "party": "Gull Music", "from": "2026-01-01", "through": "2030-12-31",
         "territories": ["GB"], "outlets": ["tv"]},
        \{"id": "1", "party": "Tern Films", "from": "2026-01-01", "through": "2030-12-31",
         "territories": ["FR"], "outlets": ["all"]},
        \{"id": "1", "party": "Gull Music", "from": "2026-01-01", "through": "2030-12-31",
         "territories": ["US"], "outlets": ["all"]},
        \{"id": "1", "party": "Tern Films", "from": "2020-01-01", "through": "2024-12-31",
         "territories": ["GB"], "outlets": ["web"]}]}],
     "programs": [
      \{"id": "harbor", "title": "The Harbor at Night", "ingredients": ["song"]}]}
    """
  expected = """
    not cleared
      license 1 from Gull Music for music song is only for tv here
      license 1 from Tern Films for music song runs 2020-01-01 to 2024-12-31
    """
  with_catalog(source, () => {
    expect run_command("check catalog -p harbor -t GB -o web -d 2027-01-09")
      == printed(expected, exit_code: 1)
  })
}

test "licenses that are printed under one name get one reason" with scenarios {
  source = """
    \{"territories": ["GB", "FR", "DE", "US"], "regions": \{"EU": ["FR", "DE"]},
     "outlets": ["tv", "web"],
     "ingredients": [
      \{"id": "song", "kind": "music", "licenses": [
        \{"id": "1 from A", "party": "B", "from": "2026-01-01", "through": "forever",
         "territories": ["FR"], "outlets": ["all"]},
        \{"id": "1", "party": "A from B", "from": "2026-01-01", "through": "forever",
         "territories": ["US"], "outlets": ["all"]}]}],
     "programs": [
      \{"id": "harbor", "title": "The Harbor at Night", "ingredients": ["song"]}]}
    """
  expected = """
    not cleared
      license 1 from A from B for music song is only for FR, US
    """
  with_catalog(source, () => {
    expect run_command("check catalog -p harbor -t GB -o tv -d 2027-01-09")
      == printed(expected, exit_code: 1)
  })
}
