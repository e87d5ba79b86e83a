fn started_again() -> CatchUp { CatchUp.new().next_run(100, 0, Ending.new()) }

// Returns the first of these rounds in which an offer sends a side to its previous point.
fn round_of_return(rounds: [Size], bits: Size) -> Size? {
  var catch_up = started_again()
  for round in rounds {
    if catch_up.count_offer(:plain, round, bits) is :go_to_previous_point { return round }
  }

  none
}

test "it takes 64 bits of offers in a row to send a side back" {
  expect round_of_return([3, 4, 5, 6, 7], 16) == 6
  expect round_of_return([3, 4, 5, 6, 7], 32) == 4
  expect round_of_return([3, 4, 5, 7, 8, 9, 11], 16) is none
}

test "a side is only in doubt from starting again until it goes back or confirms more" {
  expect not CatchUp.new().is_in_doubt(0)
  var catch_up = started_again()
  expect catch_up.is_in_doubt(100) and not catch_up.is_in_doubt(200)
  for round in 3..=4 { _ = catch_up.count_offer(:plain, round, 32) }
  expect catch_up.is_ahead and not catch_up.is_in_doubt(100)
}

test "a side that has confirmed more than it offers is never taken to be behind" {
  bits = each(16..=64)
  has_confirmed_more = each(true, false)
  sender = started_again()
  var hearer = started_again(), round = each(3, 4)
  while hearer.count_offer(sender.mark_for(round, has_confirmed_more), round, bits) is :fail_round {
    round += 1
  }

  expect hearer.is_ahead != has_confirmed_more
}
