// Runs `compare` through the real main.
import server/scenarios { run_command }
import ../main { printed, two_exclusives, with_catalog }

test "closed days are counted once for each territory and outlet" with scenarios {
  expected = """
    ballroom: Saturday at the Palais
      old answer: 2026-07-01 to 2030-06-30
      tv in FR, DE
        closed 2026-07-01 to 2030-06-30
          license L-4 from Editions Merle for music waltz excepts EU
      web in FR, DE
        closed 2026-07-01 to 2030-06-30
          license L-4 from Editions Merle for music waltz excepts EU
      web in US
        closed 2029-07-01 to 2030-06-30
          exclusive X-2 sold to Peak Plus for footage reels runs 2029-07-01 onward
    silent: The Silent Climb
      old answer: 2020-01-01 onward
      no change
    1 of 2 programs changed. Counting each territory and outlet, 0 windows opened and 5 closed.
    """
  with_catalog(two_exclusives, () => {
    expect run_command("compare catalog -p ballroom -p silent") == printed(expected)
  })
}

test "a license isn't taken for another entry of one that's printed alike" with scenarios {
  source = """
    \{"territories": ["GB", "FR", "DE", "US"], "regions": \{"EU": ["FR", "DE"]},
     "outlets": ["tv", "web"],
     "ingredients": [
      \{"id": "song", "kind": "music", "licenses": [
        \{"id": "1 from A", "party": "B", "from": "2020-01-01", "through": "2024-12-31",
         "territories": ["world"], "outlets": ["all"]},
        \{"id": "1", "party": "A from B", "from": "2025-01-01", "through": "forever",
         "territories": ["world"], "outlets": ["all"]}]}],
     "programs": [
      \{"id": "harbor", "title": "The Harbor at Night", "ingredients": ["song"]}]}
    """
  expected = """
    harbor: The Harbor at Night
      old answer: never
      tv in GB
        opened 2020-01-01 onward
          license 1 from A from B for music song runs 2020-01-01 to 2024-12-31, but the old check also needed 1 from A from B
          license 1 from A from B for music song runs 2025-01-01 onward, but the old check also needed 1 from A from B
    1 of 1 program changed. Counting each territory and outlet, 1 window opened and 0 closed.
    """
  with_catalog(source, () => {
    expect run_command("compare catalog -t GB -o tv") == printed(expected)
  })
}
