// Runs `compare` through the real main.
import glue
import sim
import server/scenarios { CommandResult, run_command }
import ../legacy { Legacy, Term }
import ../main { printed, two_exclusives, with_catalog, with_tool }

type Misbehavior = raises | crashes | answers_backward | refuses_everything

// An old function that goes wrong on a program with just one license.
shared type Faulty { misbehavior: Misbehavior }

Faulty is Legacy {
  fn availability(self, contracts: [Term]) -> Legacy.availability {
    [only] = contracts else return :ok(none)
    match @misbehavior {
      :raises => :failed(glue.LibraryError { message: "oops" })
      :crashes => panic("its process was lost")
      :answers_backward => :ok(Term { start: only.start, end: only.start.plus_days(-1) })
      :refuses_everything => :ok(none)
    }
  }
}

test "the comparison names the contracts behind opened and closed days" with scenarios {
  expected = """
    harbor: The Harbor at Night
      old answer: never
      streaming in US
        opened 2026-01-01 to 2027-12-31
          license L-102 from Gull Music for music tide-song runs 2026-01-01 to 2027-12-31, but the old check also needed L-103 from Gull Music
    summit: Nine Days to the Summit
      old answer: 2027-01-01 to 2029-12-31
      streaming in US
        closed 2029-07-01 to 2029-12-31
          exclusive X-302 sold to Peak Plus for footage summit-reels runs 2029-07-01 onward
    fair-silent: The County Fair (silent cut)
      old answer: 2020-01-01 onward
      no change
    2 of 3 programs changed. Counting each territory and outlet, 1 window opened and 1 closed.
    """
  with_tool(() => {
    expect run_command("compare catalog -p harbor -p summit -p fair-silent -t US -o streaming")
      == printed(expected)
  })
}

test "closed days are counted once for each territory and outlet" with scenarios {
  expected = """
    ballroom: Saturday at the Palais
      old answer: 2026-07-01 to 2030-06-30
      tv in FR, DE
        closed 2026-07-01 to 2030-06-30
          license L-4 from Editions Merle for music waltz excepts EU
      web in FR, DE
        closed 2026-07-01 to 2030-06-30
          license L-4 from Editions Merle for music waltz excepts EU
      web in US
        closed 2029-07-01 to 2030-06-30
          exclusive X-2 sold to Peak Plus for footage reels runs 2029-07-01 onward
    silent: The Silent Climb
      old answer: 2020-01-01 onward
      no change
    1 of 2 programs changed. Counting each territory and outlet, 0 windows opened and 5 closed.
    """
  with_catalog(two_exclusives, () => {
    expect run_command("compare catalog -p ballroom -p silent") == printed(expected)
  })
}

test "the whole made-up catalog is compared" with scenarios {
  with_tool(() => {
    expect run_command("compare catalog").stdout.lines().last()
      == "5 of 6 programs changed. Counting each territory and outlet, 26 windows opened and 18 closed."
  })
}

test "the license that the old check needed is given with its party, unless it's the same license"
    with scenarios {
  (id, party, later, earlier) = each(
    ("1", "Tern", "1 from Tern", "1 from Gull"),
    ("2", "Gull", "2 from Gull", "1 from Gull"),
    (
      "1",
      "Gull",
      "1's entry for 2025-01-01 to 2030-12-31",
      "1's entry for 2020-01-01 to 2024-12-31",
    ),
  )

  source = """
    \{"territories": ["GB"], "outlets": ["tv"],
     "ingredients": [\{"id": "song", "kind": "music", "licenses": [
       \{"id": "1", "party": "Gull", "from": "2020-01-01", "through": "2024-12-31",
        "territories": ["world"], "outlets": ["all"]},
       \{"id": "{id}", "party": "{party}", "from": "2025-01-01", "through": "2030-12-31",
        "territories": ["world"], "outlets": ["all"]}]}],
     "programs": [\{"id": "harbor", "title": "The Harbor at Night", "ingredients": ["song"]}]}
    """
  expected = """
    harbor: The Harbor at Night
      old answer: never
      tv in GB
        opened 2020-01-01 to 2030-12-31
          license 1 from Gull for music song runs 2020-01-01 to 2024-12-31, but the old check also needed {later}
          license {id} from {party} for music song runs 2025-01-01 to 2030-12-31, but the old check also needed {earlier}
    1 of 1 program changed. Counting each territory and outlet, 1 window opened and 0 closed.
    """
  with_catalog(source, () => { expect run_command("compare catalog") == printed(expected) })
}

test "a license isn't taken for another entry of one that's printed alike" with scenarios {
  source = """
    \{"territories": ["GB", "FR", "DE", "US"], "regions": \{"EU": ["FR", "DE"]},
     "outlets": ["tv", "web"],
     "ingredients": [
      \{"id": "song", "kind": "music", "licenses": [
        \{"id": "1 from A", "party": "B", "from": "2020-01-01", "through": "2024-12-31",
         "territories": ["world"], "outlets": ["all"]},
        \{"id": "1", "party": "A from B", "from": "2025-01-01", "through": "forever",
         "territories": ["world"], "outlets": ["all"]}]}],
     "programs": [
      \{"id": "harbor", "title": "The Harbor at Night", "ingredients": ["song"]}]}
    """
  expected = """
    harbor: The Harbor at Night
      old answer: never
      tv in GB
        opened 2020-01-01 onward
          license 1 from A from B for music song runs 2020-01-01 to 2024-12-31, but the old check also needed 1 from A from B
          license 1 from A from B for music song runs 2025-01-01 onward, but the old check also needed 1 from A from B
    1 of 1 program changed. Counting each territory and outlet, 1 window opened and 0 closed.
    """
  with_catalog(source, () => {
    expect run_command("compare catalog -t GB -o tv") == printed(expected)
  })
}

test "when the old function misbehaves, the comparison stops with 3 and no summary" with scenarios {
  (misbehavior, complaint) = each(
    (Misbehavior.raises, "it failed: oops"),
    (Misbehavior.crashes, "it crashed, or its answer isn't a window"),
    (Misbehavior.answers_backward, "its window ends before it starts"),
    (Misbehavior.refuses_everything, "no contract explains why it refused 2020-01-01 onward"),
  )

  if misbehavior is :crashes { sim.allow_panics(1) }
  with Legacy = Faulty { misbehavior } {
    with_tool(() => {
      expect run_command("compare catalog -p fair-silent") == CommandResult {
        exit_code: 3,
        stderr: "cleared: the old check, on program fair-silent: {complaint}\n",
      }
    })
  }
}
