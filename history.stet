// One side's copy of the conversation: where it is now, and the states that it can return to.
//
// Two sides can stop a point apart, so the one that's ahead has to be able to return to the point
// before its confirmed one:
// - `previous` is that point. Only `confirm` changes it, so it outlasts rewinds and runs.
// - Starting again copies it and the confirmed point into the saved states, with their digests for
//   the new key, and pins them there. A rewind can drop those copies until the next run.
// - The saved states' floor is the pinned copy that the side is going on from. That's the confirmed
//   point's, until the side returns to the previous one.

import ./checkpoints { Checkpoints }
import ./fingerprints { Key, Role, digest_of }
import ./replay { after_turn, replayed }
import ./transcript { Transcript, bytes_are_packed_turns, is_prefix }

// One device's half of a conversation. The sides take turns, one bit each, and the first starts.
//
// It's copied to save it, and a copy may be resumed later, so it has to keep all of its state in
// itself. Put large inputs in a `Frozen`, so that the copies share them. It may hear bits that the
// other side never said, and has to put up with those until it's rewound.
pub trait Conversation: Owned + Copy {
  // Whether the last turn has been taken. Given the same transcript, both sides have to agree.
  is_over(self) -> Bool uses nothing

  // Takes this side's turn.
  say(edit self) -> Bool uses nothing

  // Takes in the other side's turn.
  hear(edit self, bit: Bool) uses nothing
}

// A conversation as it was after `turns` turns, whose transcript has this digest.
pub data Checkpoint<C: Conversation> { conversation: C, turns: Size, digest: u64 }

// The turns that are safe to act on, and this side's state after exactly those.
pub data Confirmed<C: Conversation> { transcript: Transcript, conversation: C }

// This side's state after the first `turns` confirmed turns, when those were all that it had.
pub data PreviousPoint<C: Conversation> { turns: Size, conversation: C }

// A count that only proofs keep, and that has no limit.
pub spec data Count { value: Int = 0 }

pub type History<C: Conversation> {
  pub readonly conversation: C,
  pub readonly transcript: Transcript,
  pub readonly saved: Checkpoints<Checkpoint<C>>,
  // This is a copy, since a side still follows the other if that one rewinds behind it.
  pub readonly confirmed: Confirmed<C>,
  pub readonly previous: PreviousPoint<C>,
  // How many of the saved turns are confirmed ones. That's all of those, except after a rewind.
  pub readonly confirmed_turns_held: Size = 0,
  // The turns that were taken and then rewound or dropped.
  pub readonly turns_undone: Size,
  pub readonly stretches_given_up: ProofOnly<Count> = proof_only(Count {}),
}
  // Each saved state is a point in the transcript, and they're in order.
  claim every position: Size {
    if @saved.get(position) is some(kept) { kept.turns <= @transcript.size }
  }
  claim every earlier: Size {
    every later: Size {
      if earlier <= later and @saved.get(earlier) is some(a) and @saved.get(later) is some(b) {
        a.turns <= b.turns
      }
    }
  }
  claim if @saved.latest().turns == @transcript.size {
    identical(@conversation, @saved.latest().conversation)
  }
  claim @confirmed_turns_held <= min(@saved.latest().turns, @confirmed.transcript.size)
    and @transcript.turns()[..@confirmed_turns_held]
      == @confirmed.transcript.turns()[..@confirmed_turns_held]
  claim @previous.turns <= @confirmed.transcript.size
  claim every pub method { identical(@start(), (old self).start()) }
  claim every pub method except [confirm] { identical(@confirmed, old @confirmed) }
  claim every pub method except [start_again] { @saved.pins() <= (old @saved).pins() }
  claim every pub method except [start_again, return_to_previous_point] {
    @stretches_given_up.value
      == old @stretches_given_up.value + max(old @saved.position - @saved.position, 0)
  }
  // Nothing else puts a state among the saved ones.
  claim every pub method except [save, start_again] {
    every position: Size {
      @saved.get(position) is none or identical(@saved.get(position), (old @saved).get(position))
    }
  }

// Each saved state ends a whole stretch or the conversation, and has the digest of all its turns.
pub spec fn History.has_true_digests(self, key: Key, stretch: Int) -> Bool {
  stretch > 0 and every position: Size {
    if @saved.get(position) is some(kept) {
      kept.digest == digest_of(key, stretch, @transcript.turns()[..kept.turns])
        and (kept.turns % stretch == 0 or kept.conversation.is_over())
    }
  }
}

// A position counts whole stretches, except that the conversation's last may be short.
pub spec fn History.has_true_positions(self, stretch: Int) -> Bool {
  every position: Size {
    if @saved.get(position) is some(kept) {
      kept.turns == position * stretch
        or (kept.turns < position * stretch and kept.conversation.is_over())
    }
  }
}

// What's confirmed ends a whole stretch or the conversation.
pub spec fn History.has_confirmed_stretches(self, stretch: Int) -> Bool {
  stretch > 0 and (@confirmed.transcript.size % stretch == 0 or @confirmed.conversation.is_over())
}

// The conversation before its first turn.
pub spec fn History.start(self) -> C { (@saved.get(0) else never).conversation }

// The conversation, the two confirmed states and each saved one are just what their turns lead to.
pub spec fn History.has_true_states(self, role: Role) -> Bool {
  identical(replayed(@start(), role, @transcript.turns()), some(@conversation))
    and identical(
      replayed(@start(), role, @confirmed.transcript.turns()),
      some(@confirmed.conversation),
    )
    and identical(
      replayed(@start(), role, @confirmed.transcript.turns()[..@previous.turns]),
      some(@previous.conversation),
    )
    and every position: Size {
      if @saved.get(position) is some(kept) {
        identical(
          replayed(@start(), role, @transcript.turns()[..kept.turns]),
          some(kept.conversation),
        ) and (kept.turns % 2 == 0 or kept.conversation.is_over())
      }
    }
}

// Whether a side may take the next turn.
pub spec fn History.is_turn_of(self, role: Role) -> Bool {
  not @conversation.is_over() and (@transcript.size % 2 == 0) == (role is :first)
}

// The turns since the last save.
pub spec fn History.new_turns(self) -> Int { @transcript.size - @saved.latest().turns }

// Whether the turns since the last save make up a stretch, or the end of the conversation.
pub spec fn History.has_whole_stretch(self, stretch: Int) -> Bool {
  not @saved.latest().conversation.is_over()
    and 0 < @new_turns() <= stretch
    and (@new_turns() == stretch or @conversation.is_over())
}

pub fn History.new(take conversation: C) -> History<C> {
  claim result.saved.position == 0 and result.confirmed.transcript.size == 0
  claim result.saved.pins() == 0
  claim identical(result.saved.latest().conversation, old conversation)

  start = Checkpoint { conversation, turns: 0, digest: fingerprints.empty_digest }
  History {
    conversation,
    transcript: Transcript.new(),
    saved: Checkpoints.new(start),
    confirmed: Confirmed { transcript: Transcript.new(), conversation },
    previous: PreviousPoint { turns: 0, conversation },
    turns_undone: 0,
  }
}

pub fn History.say(edit self) -> Bool {
  claim @transcript.turns() == (old @transcript).turns() + [result]
  claim if not (old @conversation).is_over() {
    identical(after_turn(old @conversation, true, result), some(@conversation))
  }

  bit = @conversation.say()
  @transcript.push(bit)
  bit
}

pub fn History.hear(edit self, bit: Bool) {
  claim @transcript.turns() == (old @transcript).turns() + [bit]
  claim if not (old @conversation).is_over() {
    identical(after_turn(old @conversation, false, bit), some(@conversation))
  }

  @conversation.hear(bit)
  @transcript.push(bit)
}

// Returns the digest of the transcript, including the turns since the last save.
pub fn History.digest(self, key: Key) -> u64 {
  claim every stretch: Size {
    if @has_true_digests(key, stretch) and @has_whole_stretch(stretch) {
      result == digest_of(key, stretch, @transcript.turns())
    }
  } by {
    if @has_true_digests(key, stretch) and @has_whole_stretch(stretch) {
      digest_follows(self, key, stretch)
    }
  }

  latest = @saved.latest()
  new_bytes = @transcript.bytes[latest.turns / 8..]
  fingerprints.next_digest(key, latest.digest, @transcript.size, new_bytes)
}

// Saves the present state, whose digest the caller has already worked out in order to check it.
pub fn History.save(edit self, digest: u64) {
  claim @saved.position == old @saved.position + 1
  claim identical(@saved.latest().conversation, old @conversation)
  claim @saved.latest().turns == old @transcript.size
  claim @confirmed_turns_held >= old @confirmed_turns_held
  claim every position in 0..@saved.position {
    @saved.get(position) is none or identical(@saved.get(position), (old @saved).get(position))
  }

  @saved.save(Checkpoint { conversation: @conversation, turns: @transcript.size, digest })

  // Turns that are taken again needn't come out as they did before.
  comparable = min(@transcript.size, @confirmed.transcript.size)
  var held = @confirmed_turns_held
  while held < comparable and @transcript.bit(held) == @confirmed.transcript.bit(held) {
    // This is what makes `held` a count of confirmed turns.
    invariant @transcript.turns()[..held] == @confirmed.transcript.turns()[..held]

    held += 1
  }

  @confirmed_turns_held = held
}

// Whether every turn of the transcript is saved, and is one that was confirmed.
pub fn History.is_settled(self) -> Bool { @confirmed_turns_held == @transcript.size }

// Whether the saved turns begin with all that was confirmed, so that none would be taken back.
pub fn History.holds_all_confirmed(self) -> Bool {
  @confirmed_turns_held == @confirmed.transcript.size
}

// Confirms the whole transcript, which has to be saved.
pub fn History.confirm(edit self) {
  proved require @holds_all_confirmed() and @new_turns() == 0

  claim @is_settled() and @holds_all_confirmed()
  claim @confirmed.transcript.turns() == @transcript.turns()
  claim identical(@confirmed.conversation, @conversation)
  claim is_prefix((old @confirmed).transcript.turns(), @confirmed.transcript.turns())
  claim @previous.turns == old @confirmed.transcript.size
    and identical(@previous.conversation, old @confirmed.conversation)
  claim every role: Role {
    if (old self).has_true_states(role) { @has_true_states(role) }
  }

  @previous.turns = @confirmed.transcript.size
  swap(edit @previous.conversation, edit @confirmed.conversation)
  @confirmed.transcript.extend_to(@transcript, @transcript.size)
  @confirmed.conversation = @conversation
  @confirmed_turns_held = @transcript.size
}

pub fn History.into_confirmed(take self) -> Confirmed<C> { take @confirmed }

// Returns to a saved state, and forgets all that came after it.
pub fn History.rewind_to(edit self, position: Size) {
  proved require @saved.get(position) is not none

  claim (old @saved).get(position) is some(earlier)
    and identical(@conversation, earlier.conversation)
    and @transcript.size == earlier.turns
  claim @saved.position == position and @new_turns() == 0
  claim @confirmed_turns_held == min(old @confirmed_turns_held, @transcript.size)
  claim @transcript.turns() == (old @transcript).turns()[..@transcript.size]
  claim @transcript.size + @turns_undone == old @transcript.size + old @turns_undone

  @stretches_given_up =
    proof_only(Count { value: @stretches_given_up.value + @saved.position - position })
  @restore(position)
}

// Does the work of a rewind, without counting the stretches that are given up.
fn History.restore(edit self, position: Size) {
  proved require @saved.get(position) is not none

  @saved.rewind_to(position)
  checkpoint = @saved.latest()
  @turns_undone += @transcript.size - checkpoint.turns
  @conversation = checkpoint.conversation
  @transcript.truncate(checkpoint.turns)
  @confirmed_turns_held = min(@confirmed_turns_held, checkpoint.turns)
}

// Returns the copy of the previous point that starting again pinned, unless a rewind has dropped
// it. A state that was saved there afterward won't do, since it could be wrong, or be thinned away.
pub fn History.pinned_previous_point(self, stretch: Size) -> read Checkpoint<C>? {
  require stretch > 0

  position = @previous.turns / stretch
  if not @saved.is_pinned(position) { return none }
  kept = try @saved.get(position)
  if kept.turns == @previous.turns < @confirmed.transcript.size { kept } else { none }
}

// Rewinds to that point, for a side that has got no further. Noise didn't cause this, so it doesn't
// count as stretches given up.
pub fn History.return_to_previous_point(edit self, stretch: Size) {
  require stretch > 0

  claim @transcript.size == @previous.turns and @new_turns() == 0
  claim @transcript.turns() == (old @transcript).turns()[..@transcript.size]
  claim @transcript.size + @turns_undone == old @transcript.size + old @turns_undone
  claim @saved.position <= old @saved.position
  claim @confirmed_turns_held == min(old @confirmed_turns_held, @transcript.size)
  claim @stretches_given_up.value == old @stretches_given_up.value
  claim every key: Key {
    if (old self).has_true_digests(key, stretch) { @has_true_digests(key, stretch) }
  }

  claim if (old self).has_true_positions(stretch) { @has_true_positions(stretch) }
  claim every role: Role {
    if (old self).has_true_states(role) { @has_true_states(role) }
  }

  if @pinned_previous_point(stretch) is none {
    panic("a side that's ahead keeps its previous point")
  }

  position = @previous.turns / stretch
  @saved.set_floor(position)
  @restore(position)
}

// Goes to the end of what's confirmed, from behind it or ahead of it, and forgets any later turns.
// The confirmed turns are all hashed again, so that nothing rests on an earlier key.
pub fn History.start_again(edit self, key: Key, stretch: Size) {
  require stretch > 0

  claim @transcript.turns() == @confirmed.transcript.turns() and @new_turns() == 0
  claim @is_settled() and @saved.position == @transcript.size.ceil_div(stretch)
  claim @transcript.size + @turns_undone == old @transcript.size + old @turns_undone
  claim @stretches_given_up.value == 0
  claim (old self).is_rehashed_as(@saved, key, stretch)
  claim if (old self).has_confirmed_stretches(stretch) {
    @has_true_digests(key, stretch) and @has_true_positions(stretch)
  }

  claim every role: Role {
    if (old self).has_true_states(role) and @has_confirmed_stretches(stretch) and stretch % 2 == 0 {
      @has_true_states(role)
    }
  }

  saved = @rehashed(key, stretch)
  @turns_undone = @transcript.size + @turns_undone - @confirmed.transcript.size
  @conversation = saved.latest().conversation
  @transcript = @confirmed.transcript
  @confirmed_turns_held = @transcript.size
  @saved = saved
  @stretches_given_up = proof_only(Count {})
}

// Returns the states along the confirmed turns that are still kept, with their digests for a key.
fn History.rehashed(self, key: Key, stretch: Size) -> Checkpoints<Checkpoint<C>> {
  require stretch > 0

  claim result.position == @confirmed.transcript.size.ceil_div(stretch)
  claim @is_rehashed_as(result, key, stretch)

  size = @confirmed.transcript.size
  var hashed = Transcript.new(), digest = fingerprints.empty_digest
  start = @saved.get(0) else panic("the start is always kept")
  var saved = Checkpoints.new(Checkpoint { conversation: start.conversation, turns: 0, digest })
  for done in 0..size.ceil_div(stretch) {
    invariant hashed.size == min(done * stretch, size)
    invariant hashed.turns() == @confirmed.transcript.turns()[..hashed.size]
    invariant digest == digest_of(key, stretch, hashed.turns())
    invariant saved.position <= done and (hashed.size < size or saved.position == done)
    invariant saved.pins() <= Int(hashed.size >= @previous.turns) + Int(hashed.size == size)
    invariant @is_rehashed_as(saved, key, stretch)

    from = hashed.size
    turns = min(from + stretch, size)
    hashed.extend_to(@confirmed.transcript, turns)
    proof digest_is_chained(hashed, key, stretch, done)
    digest = fingerprints.next_digest(key, digest, turns, hashed.bytes[from / 8..])
    if @kept_state_after(done + 1, turns) is some(conversation) {
      saved.save_at(done + 1, Checkpoint { conversation, turns, digest })

      // The two sides are at most a point apart, so they always have one of these in common.
      if turns == @previous.turns or turns == size { saved.pin() }
      if turns == size { saved.set_floor(saved.position) }
    }
  }

  saved
}

// Whether each state is one that this history holds for those confirmed turns, with their digest.
spec fn History.is_rehashed_as(
  self,
  saved: Checkpoints<Checkpoint<C>>,
  key: Key,
  stretch: Int,
) -> Bool {
  stretch > 0 and every position: Size {
    if saved.get(position) is some(kept) {
      kept.turns == min(position * stretch, @confirmed.transcript.size)
        and kept.digest == digest_of(key, stretch, @confirmed.transcript.turns()[..kept.turns])
        and if position == 0 {
          identical(kept.conversation, @start())
        } else {
          identical(some(kept.conversation), @kept_state_after(position, kept.turns))
        }
    }
  }
}

// Returns the state after the first `turns` confirmed turns, which end at a position, if it's kept.
fn History.kept_state_after(self, position: Size, turns: Size) -> read C? {
  if turns == @confirmed.transcript.size { return @confirmed.conversation }
  if turns == @previous.turns { return @previous.conversation }
  kept = try @saved.get(position)
  if kept.turns == turns <= @confirmed_turns_held { kept.conversation } else { none }
}

proof fn digest_follows<C: Conversation>(history: History<C>, key: Key, stretch: Int) {
  require history.has_true_digests(key, stretch), history.has_whole_stretch(stretch)

  spec latest = history.saved.latest()
  spec size = history.transcript.size
  claim digest_of(key, stretch, history.transcript.turns()) == fingerprints.hash(
    key,
    latest.digest +% u64(size),
    history.transcript.bytes[latest.turns / 8..],
  )

  bytes_are_packed_turns(history.transcript)
}

proof fn digest_is_chained(transcript: Transcript, key: Key, stretch: Int, done: Int) {
  require stretch > 0, 0 <= done * stretch < transcript.size <= (done + 1) * stretch

  spec from = done * stretch
  claim digest_of(key, stretch, transcript.turns()) == fingerprints.hash(
    key,
    digest_of(key, stretch, transcript.turns()[..from]) +% u64(transcript.size),
    transcript.bytes[from / 8..],
  )

  bytes_are_packed_turns(transcript)
}
