fn after_replies(replies: [Reply]) -> Ending {
  var ending = Ending.new()
  for reply in replies {
    ending.note_reply(reply, 32)
    ending.note_round(reply is not :mismatch)
  }

  ending
}

test "it takes 64 matching bits in a row to agree" {
  expect not after_replies([:needs_more, :mismatch, :needs_more]).is_agreed()
  expect after_replies([:mismatch, :needs_more, :done]).is_agreed()
  expect after_replies([:needs_more, :needs_more, :mismatch]).is_agreed()
}

test "a rewind starts the long check again" {
  var ending = after_replies([:needs_more])
  ending.note_rewind()
  ending.note_reply(:needs_more, 32)
  expect not ending.is_agreed()
}

test "a side stays until it has heard 64 bits of farewell since it agreed" {
  expect not after_replies(List.filled(100, Reply.needs_more)).may_leave
  expect not after_replies([:done, :done, :done]).may_leave
  replies: List<Reply> = [:done, :done, :done, :mismatch, :done]
  expect after_replies(replies[..4]).message() is :done
  expect after_replies(replies).message() is :receipt
  expect after_replies(replies + [:receipt]).may_leave
}

test "a side only leaves early on a receipt, in a round that passed and in which it sent its own" {
  agreed: List<Reply> = [:needs_more, :needs_more]
  expect not after_replies(agreed + List.filled(17, Reply.done)).may_leave
  expect not after_replies(agreed + [:receipt, :receipt]).may_leave

  var ending = after_replies(agreed + [:receipt, :receipt])
  ending.note_reply(:receipt, 32)
  ending.note_round(has_passed: false)
  ending.note_round(has_passed: true)
  expect not ending.may_leave
  ending.note_reply(:receipt, 32)
  ending.note_round(has_passed: true)
  expect ending.may_leave
}

test "part of a farewell, which may be chance, never makes a side leave" {
  replies: List<Reply> = [:needs_more, :needs_more, :done]
  expect not after_replies(replies + List.filled(100, Reply.mismatch)).may_leave
}

test "parts of a farewell add up unless there are 16 rounds between them" {
  gap = each(0..20)
  replies: List<Reply> = [:needs_more, :needs_more, :done]
  ending = after_replies(replies + List.filled(gap, Reply.mismatch) + [:done])
  expect ending.message() == if gap < 16 { :receipt } else { :done }
}

test "after a whole farewell, a side leaves even if no round passes" {
  var ending = after_replies([:needs_more, :needs_more])
  ending.note_reply(:done, 64)
  for _ in 0..=16 {
    expect not ending.may_leave
    ending.note_round(has_passed: false)
  }

  expect ending.may_leave
}
