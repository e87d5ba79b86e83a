// Returns the first of these rounds in which an offer sends a side to its previous point.
fn round_of_return(rounds: [Size], bits: Size) -> Size? {
  var lead = Lead.new()
  lead.start_again(100, 0)
  for round in rounds {
    if lead.note_previous_point(:plain, round, bits) { return round }
  }

  none
}

test "it takes 64 bits of offers in a row to send a side back" {
  expect round_of_return([3, 4, 5, 6, 7], 16) == 6
  expect round_of_return([3, 4, 5, 6, 7], 32) == 4
  expect round_of_return([3, 4, 5, 7, 8, 9, 11], 16) is none
}

test "a side is only in doubt from starting again until it goes back or confirms more" {
  var lead = Lead.new()
  expect not lead.is_in_doubt(0)
  lead.start_again(100, 0)
  expect lead.is_in_doubt(100) and not lead.is_in_doubt(200)
  for round in 3..=4 { _ = lead.note_previous_point(:plain, round, 32) }
  expect lead.is_ahead and not lead.is_in_doubt(100)
}

test "a side that has confirmed more than it offers is never taken to be behind" {
  bits = each(16..=64)
  var sender = Lead.new(), hearer = Lead.new(), round = each(3, 4)
  sender.start_again(100, 0)
  hearer.start_again(100, 0)
  has_confirmed_more = each(true, false)
  while not hearer.note_previous_point(sender.offer(round, has_confirmed_more), round, bits) {
    round += 1
  }

  expect hearer.is_ahead != has_confirmed_more
}
