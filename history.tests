import ./chatter { Chatter, chatter }

const key: Key = [7; 16]

fn History.hear_and_save(edit self, bits: [Bool]) {
  for bit in bits { @hear(bit) }
  @save(@digest(key))
}

type Step = say | hear(List<Bool>) | save | rewind(u8)

test "a rewind restores the very state that was saved, with its transcript" (steps: List<Step>) {
  var history = History.new(chatter(1, 1_000_000)), turns_taken = 0
  var all_saved: List<Chatter> = [history.conversation]
  for step in steps {
    match step {
      :say => {
        _ = history.say()
        turns_taken += 1
      }
      :hear(bits) => {
        for bit in bits { history.hear(bit) }
        turns_taken += bits.size
      }
      :save => {
        history.save(history.digest(key))
        all_saved.push(history.conversation)
      }
      :rewind(distance) => {
        position = history.saved.position_back(distance % 4)
        history.rewind_to(position)
        all_saved.truncate(position + 1)
        expect history.conversation == all_saved[position]
      }
    }

    expect history.transcript.bits() == history.conversation.log
    expect history.transcript.size + history.turns_undone == turns_taken
  }
}

test "any one wrong bit changes all later digests, until it's rewound" {
  wrong_turn = each(0..30)
  var right = History.new(chatter(1, 30)), wrong = History.new(chatter(1, 30))
  for start in [0, 10, 20] {
    right.hear_and_save(List.filled(10, false))
    wrong.hear_and_save(List.filled_by(10, i => start + i == wrong_turn))
    expect (right.saved.latest().digest == wrong.saved.latest().digest)
      == (wrong_turn >= start + 10)
  }

  wrong.rewind_to(0)
  for _ in 0..3 { wrong.hear_and_save(List.filled(10, false)) }
  expect right.saved.latest() == wrong.saved.latest()
}

test "a digest covers every turn since the last save, however many and wherever they start" {
  saved_turns = each(0..9)
  new_turns = each(1, 41, 64, 300)
  var start = History.new(chatter(1, 1000)), digests = Set<u64>()
  start.hear_and_save(List.filled(saved_turns, false))

  // The last of these has no turn that's set.
  for set_turn in 0..=new_turns {
    var history = copy start
    for turn in 0..new_turns { history.hear(turn == set_turn) }
    digests.add(history.digest(key))
  }

  expect digests.size == new_turns + 1
}
