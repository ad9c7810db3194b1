test "a record is fatal at its second death, and that clears the suspects behind it" {
  var blame = Blame.new()
  expect not blame.count_death(unanswered: 5) and blame.is_first_suspect()
  expect blame.count_death(unanswered: 1) and not blame.is_first_suspect()
}

test "a death during the search doesn't clear the suspects behind it" {
  var blame = Blame.new()
  expect not blame.count_death(unanswered: 3)
  for _ in 0..2 {
    blame.clear_first()
    expect blame.is_first_suspect() and not blame.count_death(unanswered: 1)
  }

  blame.clear_first()
  expect not blame.is_first_suspect()
}
