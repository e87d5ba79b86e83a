// The saved states that a side can return to.
//
// A position counts the stretches of conversation so far. Its level is the number of times that 2
// divides it, and only the newest position of each level is kept. So the gaps between saved
// positions double as they go back. At position 13, for example, they're 13, 12, 10, 8 and 0.
// Both sides thin their states by the same rule, so they tend to keep the same ones.
//
// Up to two positions can also be pinned, which keeps them until a rewind goes back past them. One
// of those can be made the floor, which a search doesn't offer to go behind.

type Slot<T: Owned> { position: Size, value: T }

pub type Checkpoints<T: Owned> {
  // Position 0 has no level, and is never dropped.
  start: T,
  // There's one slot for each level. A rewind empties those that it goes back past.
  slots: List<Slot<T>?>,
  pinned: List<Slot<T>> = [],
  // This is 0 until it's set, and again once a rewind has gone back past it.
  pub readonly floor: Size = 0,
  // The newest position that's saved.
  pub readonly position: Size,
}
  // This is what makes the number of states logarithmic.
  claim @slots.size == @position.bit_width() and @pinned.size <= 2
  claim every level, slot in @slots {
    if slot is some(kept) {
      0 < kept.position <= @position and kept.position.trailing_zeros() == level
    }
  }
  claim every pin in @pinned {
    0 < pin.position <= @position
      and @slots[pin.position.trailing_zeros()]?.position != pin.position
  }
  claim @position == 0
    or @pinned.any(pin => pin.position == @position)
    or @slots[@position.trailing_zeros()] is some(kept) and kept.position == @position
  // The floor is never thinned away.
  claim @floor == 0 or @pinned.any(pin => pin.position == @floor)
  claim every pub method except [pin] { @pins() <= (old self).pins() }

// How many states are pinned.
pub spec fn Checkpoints.pins(self) -> Int { @pinned.size }

pub fn Checkpoints.new(take start: T) -> Checkpoints<T> {
  claim result.position == 0 and identical(result.get(0), some(old start)) and result.pins() == 0

  Checkpoints { start, slots: [], position: 0 }
}

// Returns what was saved at a position, if it's still kept.
pub fn Checkpoints.get(self, position: Size) -> read T? {
  claim if position > @position { result is none }
  claim if position == @position or position == 0 { result is not none }

  if position == 0 { return @start }
  slot = try @slots.get(position.trailing_zeros())
  if slot is some(kept) and kept.position == position { kept.value } else { @get_pinned(position) }
}

// Whether a position is safe from being thinned.
pub fn Checkpoints.is_pinned(self, position: Size) -> Bool {
  position == 0 or @get_pinned(position) is not none
}

fn Checkpoints.get_pinned(self, position: Size) -> read T? {
  pin = try @pinned.first_where(pin => pin.position == position)
  pin.value
}

pub fn Checkpoints.latest(self) -> read T {
  claim identical(some(result), @get(@position))

  @get(@position) else panic("the newest position is always kept")
}

// Returns how many states are kept.
pub fn Checkpoints.count(self) -> Int {
  claim result <= 1 + @position.bit_width() + @pins()

  1 + @slots.count(slot => slot is not none) + @pinned.size
}

// Saves a state at the next position, in place of the previous one of its level.
pub fn Checkpoints.save(edit self, take value: T) {
  claim @position == old @position + 1 and identical(@get(@position), some(old value))

  // What's kept from before is never changed, though it may be dropped.
  claim every other: Size {
    other == @position or @get(other) is none or identical(@get(other), (old self).get(other))
  }

  @save_at(@position + 1, value)
}

// Saves a state at any later position. Those that it skips have no state.
pub fn Checkpoints.save_at(edit self, position: Size, take value: T) {
  require position > @position

  claim @position == position and identical(@get(position), some(old value))
  claim every other: Size {
    other == position or @get(other) is none or identical(@get(other), (old self).get(other))
  }

  @position = position
  while @slots.size < position.bit_width() { @slots.push(none) }
  @slots[position.trailing_zeros()] = Slot { position, value }
}

// Moves the newest state out of its slot, so that no later save will drop it.
pub fn Checkpoints.pin(edit self) {
  proved require @pins() < 2

  claim @position == old @position and @pins() <= (old self).pins() + 1
  claim @is_pinned(@position)
  claim every position: Size { identical(@get(position), (old self).get(position)) }

  if @position == 0 { return }
  if @slots[@position.trailing_zeros()].take() is some(slot) { @pinned.push(slot) }
}

pub fn Checkpoints.set_floor(edit self, position: Size) {
  proved require @is_pinned(position)

  claim every other: Size { identical(@get(other), (old self).get(other)) }

  @floor = position
}

// Makes a saved position the newest, and drops those after it.
pub fn Checkpoints.rewind_to(edit self, position: Size) {
  proved require @get(position) is not none

  claim @position == position
  claim every other: Size {
    if other <= position {
      identical(@get(other), (old self).get(other))
    } else {
      @get(other) is none
    }
  }

  @slots.truncate(position.bit_width())
  for edit slot in @slots {
    if slot is some(kept) and kept.position > position { slot = none }
  }

  @pinned.retain(pin => pin.position <= position)
  if position < @floor { @floor = 0 }
  @position = position
}

// Returns the newest saved position that's at least `distance` back, or else 0.
pub fn Checkpoints.position_back(self, distance: Size) -> Size {
  claim @get(result) is not none
  claim result == 0 or result <= @position - distance
  claim every other: Size {
    if @get(other) is not none and other <= @position - distance { other <= result }
  }

  var newest: Size = 0
  for level, slot in @slots {
    invariant every done in 0..level {
      if @slots[done] is some(kept) and kept.position <= @position - distance {
        kept.position <= newest
      }
    }

    if slot is some(kept) and newest < kept.position <= @position - distance {
      newest = kept.position
    }
  }

  for at, pin in @pinned {
    invariant every done in @pinned[..at] {
      if done.position <= @position - distance { done.position <= newest }
    }

    if newest < pin.position <= @position - distance { newest = pin.position }
  }

  newest
}

// Returns a saved position, at most `distance` back, whose state passes a test.
pub fn Checkpoints.find_within(self, distance: Size, matches: fn(T) -> Bool) -> Size? {
  claim if result is some(found) {
    @get(found) is not none and 0 <= @position - found <= distance
  }

  for slot in @slots {
    if slot is some(kept) and @position - kept.position <= distance and matches(kept.value) {
      return kept.position
    }
  }

  for pin in @pinned {
    if @position - pin.position <= distance and matches(pin.value) { return pin.position }
  }

  if @position <= distance and matches(@start) { 0 } else { none }
}
