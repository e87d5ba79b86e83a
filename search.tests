fn after_failures(count: Int) -> Search {
  var search = Search.new()
  for _ in 0..count { search.note_failure() }
  search
}

expect not after_failures(1).is_needed() and after_failures(2).is_needed()

test "offers look back by doubling distances, and return to the near ones in between" {
  distances = List.filled_by(32, n => after_failures(n + 1).distance())
  expect distances.filter(distance => distance > 0) == [1, 2, 1, 4, 1, 2, 1, 8]
  expect distances[..8] == [0, 0, 0, 1, 0, 0, 0, 2]
}

test "a round that passes ends the search, but not all that it had earned" {
  var search = after_failures(100)
  search.note_meeting()
  expect not search.is_needed() and search.allowance == 100
  search.note_progress()
  expect search.allowance == 92
}
