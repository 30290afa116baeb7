import ./fixtures { contract, french_tv, ingredient, program }

test "a never is reasoned from the day asked for, if some day has had every ingredient licensed" {
  licensed = ingredient([contract("A", 0, 9)])
  show = each(program([licensed]), program([licensed], [contract("X", 0, 9)]))
  expect find(show, french_tv, 10) == :no_window(10)
}

test "a never is reasoned from the first day, if no day has had every ingredient licensed" {
  show = program([ingredient([contract("A", 0, 9)]), ingredient([contract("B", 10, 19)])])
  expect find(show, french_tv, 10) == :no_window(spans.first_day)
}
