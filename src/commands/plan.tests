// Runs `plan` through the real main.
import server/scenarios { run_command }
import ../main { printed, two_exclusives, with_catalog }

test "a buyer that matches no party gets no warning, and lifts nothing" with scenarios {
  expected = """
    harbor: The Harbor at Night
      cleared everywhere 2027-01-01 to 2027-03-31
      cleared everywhere 2027-10-01 to 2027-12-31
    to release: exclusive X-1 sold to Nordlicht for program harbor (harbor)
      web in FR, DE
        2027-04-01 to 2027-09-30
    0 of 1 program cleared throughout. 0 ingredients to license and 1 exclusive to release.
    """
  with_catalog(two_exclusives, () => {
    expect run_command(
      "plan catalog -p harbor -t EU -o web --buyer nordlicht --from 2027-01-01 --through 2027-12-31"
    ) == printed(expected, exit_code: 1)
  })
}
