import ./fixtures { span }

expect complement([]) == [span(first_day, last_day)]
expect complement([span(first_day, last_day)]) == []

test "spans that touch leave no gap, and a missed day leaves one" {
  expect complement([span(6, 9), span(0, 5)]) == [span(first_day, -1), span(10, last_day)]
  expect complement([span(7, 9), span(0, 5)])
    == [span(first_day, -1), span(6, 6), span(10, last_day)]
}

test "a span inside another changes nothing" {
  expect complement([span(0, 9), span(2, 3), span(0, 1)]) == complement([span(0, 9)])
}

test "a span is shown as dates" {
  expect "{span(0, 31)}" == "1970-01-01 to 1970-02-01"
  expect "{span(first_day, last_day)}" == "0000-01-01 onward"
  expect "{span(0, last_day - 1)}" == "1970-01-01 to 9999-12-30"
}

test "removing days can split, shorten or drop a span" {
  expect without([span(0, 9), span(20, 29), span(40, 41)], [span(4, 5), span(25, 50)])
    == [span(0, 3), span(6, 9), span(20, 24)]
}
