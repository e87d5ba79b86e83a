fn after_replies(replies: [Reply], is_confirmed: Bool = false) -> Point {
  var point = Point.new(is_confirmed)
  for reply in replies {
    point.note_reply(reply, 32)
    if reply is not :mismatch { point.note_pass() }
  }

  point
}

test "it takes 64 matching bits in a row to confirm a point" {
  expect not after_replies([:needs_more, :mismatch, :done]).is_confirmed()
  expect after_replies([:mismatch, :needs_more, :needs_more]).is_confirmed()
  expect after_replies([:needs_more, :done, :mismatch]).is_confirmed()
}

test "a side says that it's done from the round that can complete its check" {
  expect after_replies([]).message(32) is :needs_more
  expect after_replies([]).message(64) is :done
  expect after_replies([:needs_more]).message(32) is :done
  expect after_replies([:needs_more, :mismatch]).message(32) is :needs_more
  expect after_replies([:needs_more, :needs_more, :mismatch]).message(32) is :done
}

test "a side only goes on once it has confirmed, and the other is done" {
  expect not after_replies([:done]).may_go_on
  expect not after_replies(List.filled(100, Reply.needs_more)).may_go_on
  expect after_replies([:needs_more, :done]).may_go_on
  expect after_replies([:done], is_confirmed: true).may_go_on
}

test "a side only stops again at a point that it has confirmed if the other is waiting there" {
  var point = Point.new(is_confirmed: true)
  expect point.may_go_on
  point.note_other_waiting()
  expect point.is_confirmed() and not point.may_go_on
}
