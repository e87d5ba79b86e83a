fn after_replies(replies: [Reply], is_confirmed: Bool = false) -> Point {
  var point = Point.new(is_confirmed)
  for reply in replies {
    point.note_reply(reply, 32)
    if reply is not :mismatch { point.note_pass() }
  }

  point
}

test "it takes 64 matching bits in a row to confirm a point" {
  expect not after_replies([:long_check, :mismatch, :farewell]).is_confirmed
  expect after_replies([:mismatch, :long_check, :long_check]).is_confirmed
  expect after_replies([:long_check, :farewell, :mismatch]).is_confirmed
}

test "a side says farewell from the round that can complete its check" {
  expect after_replies([]).message(32) is :long_check
  expect after_replies([]).message(64) is :farewell
  expect after_replies([:long_check]).message(32) is :farewell
  expect after_replies([:long_check, :mismatch]).message(32) is :long_check
  expect after_replies([:long_check, :long_check, :mismatch]).message(32) is :farewell
}

test "a side only goes on once it has confirmed, and the other says farewell" {
  expect not after_replies([:farewell]).may_go_on
  expect not after_replies(List.filled(100, Reply.long_check)).may_go_on
  expect after_replies([:long_check, :farewell]).may_go_on
  expect after_replies([:farewell], is_confirmed: true).may_go_on
}

test "a side only stops again at a point that it has confirmed if the other is waiting there" {
  var point = Point.new(is_confirmed: true)
  expect point.may_go_on
  point.note_other_waiting()
  expect point.is_confirmed and not point.may_go_on
}
