import ./tests/helpers/chatter { Chatter, chatter }

const key: Key = [7; 16]

fn History.hear_and_save(edit self, bits: [Bool]) {
  for bit in bits { @hear(bit) }
  @save(@digest(key))
}

type Step = say | hear(List<Bool>) | save | rewind(u8)

test "a rewind restores the very state that was saved, with its transcript" (steps: List<Step>) {
  var history = History.new(chatter(1, 1_000_000)), turns_taken = 0
  var all_saved: List<Chatter> = [history.conversation]
  for step in steps {
    match step {
      :say => {
        _ = history.say()
        turns_taken += 1
      }
      :hear(bits) => {
        for bit in bits { history.hear(bit) }
        turns_taken += bits.size
      }
      :save => {
        history.save(history.digest(key))
        all_saved.push(history.conversation)
      }
      :rewind(distance) => {
        position = history.saved.position_back(distance % 4)
        history.rewind_to(position)
        all_saved.truncate(position + 1)
        expect history.conversation == all_saved[position]
      }
    }

    expect history.transcript.bits() == history.conversation.log
    expect history.transcript.size + history.turns_undone == turns_taken
  }
}

test "any one wrong bit changes all later digests, until it's rewound" {
  wrong_turn = each(0..30)
  var right = History.new(chatter(1, 30)), wrong = History.new(chatter(1, 30))
  for start in [0, 10, 20] {
    right.hear_and_save(List.filled(10, false))
    wrong.hear_and_save(List.filled_by(10, i => start + i == wrong_turn))
    expect (right.saved.latest().digest == wrong.saved.latest().digest)
      == (wrong_turn >= start + 10)
  }

  wrong.rewind_to(0)
  for _ in 0..3 { wrong.hear_and_save(List.filled(10, false)) }
  expect right.saved.latest() == wrong.saved.latest()
}

test "a digest covers every turn since the last save, however many and wherever they start" {
  saved_turns = each(0..9)
  new_turns = each(1, 41, 64, 300)
  var start = History.new(chatter(1, 1000)), digests = Set<u64>()
  start.hear_and_save(List.filled(saved_turns, false))

  // The last of these has no turn that's set.
  for set_turn in 0..=new_turns {
    var history = copy start
    for turn in 0..new_turns { history.hear(turn == set_turn) }
    digests.add(history.digest(key))
  }

  expect digests.size == new_turns + 1
}

test "what's confirmed outlasts a rewind, and can only be added to after the same turns" {
  wrong_turn = each(10..=30)
  var history = History.new(chatter(1, 40))
  for _ in 0..3 { history.hear_and_save(List.filled(10, false)) }
  expect history.confirmed.conversation == chatter(1, 40) and not history.is_settled()
  history.confirm()
  confirmed = history.confirmed
  expect confirmed.transcript.size == 30 and confirmed.conversation == history.conversation

  history.rewind_to(0)
  for start in [0, 10, 20, 30] {
    expect history.holds_all_confirmed() == (start == 30 and wrong_turn == 30)
    history.hear_and_save(List.filled_by(10, i => start + i == wrong_turn))
    expect history.is_settled() == (start + 10 <= wrong_turn)
    expect history.confirmed == confirmed
  }

  expect history.holds_all_confirmed() == (wrong_turn == 30)
}

test "confirming again adds the new turns, and takes the state after them" (
  parts: List<List<Bool>>,
) {
  var history = History.new(chatter(1, 1_000_000)), heard = List<Bool>()
  for part in parts {
    history.hear_and_save(part)
    history.confirm()
    heard.extend(part)
    expect history.confirmed.transcript.bits() == heard
    expect history.confirmed.conversation.log == heard
  }
}

test "starting again gives what's confirmed, as if the new key had been used all along" {
  stretch = each(8, 10, 34)
  size = 7 * stretch - each(0, 3)
  new_key: Key = [8; 16]
  var history = History.new(chatter(1, 1000)), expected = History.new(chatter(1, 1000))
  for part in List.filled_by(size, turn => turn % 3 != 0).chunks(stretch) {
    history.hear_and_save(part)
    for bit in part { expected.hear(bit) }
    expected.save(expected.digest(new_key))
  }

  history.confirm()

  // It may be ahead of that, or behind it with other turns.
  shared = each(0, 4, 6, 7)
  history.rewind_to(shared)
  history.hear_and_save(List.filled(stretch, false))
  history.hear(true)
  history.start_again(new_key, stretch)

  expect history.transcript == expected.transcript and history.is_settled()
  expect history.conversation == expected.conversation
  expect history.turns_undone == stretch + 1
  for position in [0, 4, 5, 6, 7] {
    is_kept = position <= shared or position == 7
    expect history.saved.get(position) == if is_kept { expected.saved.get(position) } else { none }
  }
}

type Move = go_on | back(Distance) | to_previous_point
type Distance = Int where 1 <= it <= 4

// A side offers to meet at its floor, and would panic if that had been thinned away.
fn expect_floor_kept(moves: [Move]) {
  var history = History.new(chatter(1, 1_000_000))
  for _ in 0..2 {
    history.hear_and_save(List.filled(8, false))
    history.confirm()
  }

  history.start_again([8; 16], 8)
  for move in moves {
    match move {
      :go_on => history.hear_and_save(List.filled(8, false))
      :back(distance) => history.rewind_to(history.saved.position_back(distance))
      :to_previous_point => if history.pinned_previous_point(8) is not none {
        history.return_to_previous_point(8)
      }
    }

    expect history.saved.get(history.saved.floor) is not none
  }
}

test "a previous point that was rewound over and saved again doesn't become the floor" {
  expect_floor_kept([:back(2), :go_on, :to_previous_point, :go_on, :go_on])
}

test "wherever a history goes after starting again, it keeps the state at its floor" (
  moves: List<Move>,
) {
  expect_floor_kept(moves)
}
