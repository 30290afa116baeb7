test "the summary writes all of its counts alike" {
  totals = Totals { programs: 2000, changed: 1500, opened: 12_345, closed: 6789 }
  expect totals.summary()
    == "1,500 of 2,000 programs changed. Counting each territory and outlet, "
      + "12,345 windows opened and 6,789 closed.\n"
}
