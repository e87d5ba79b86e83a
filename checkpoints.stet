// The saved states that a side can return to.
//
// A position counts the stretches of conversation so far. Its level is the number of times that 2
// divides it, and only the newest position of each level is kept. So the gaps between saved
// positions double as they go back. At position 13, for example, they're 13, 12, 10, 8 and 0.
// Both sides thin their states by the same rule, so they tend to keep the same ones.

type Slot<T: Owned> { position: Size, value: T }

pub type Checkpoints<T: Owned> {
  // Position 0 has no level, and is never dropped.
  start: T,
  // There's one slot for each level. A rewind empties those that it goes back past.
  slots: List<Slot<T>?>,
  // The newest position that's saved.
  pub readonly position: Size,
}

pub fn Checkpoints.new(take start: T) -> Checkpoints<T> {
  Checkpoints { start, slots: [], position: 0 }
}

// Returns what was saved at a position, if it's still kept.
pub fn Checkpoints.get(self, position: Size) -> read T? {
  if position == 0 { return @start }
  slot = try try @slots.get(position.trailing_zeros())
  if slot.position == position { slot.value } else { none }
}

pub fn Checkpoints.latest(self) -> read T {
  @get(@position) else panic("the newest position is always kept")
}

// Returns how many states are kept.
pub fn Checkpoints.count(self) -> Int { 1 + @slots.count(slot => slot is not none) }

// Saves a state at the next position, in place of the previous one of its level.
pub fn Checkpoints.save(edit self, take value: T) {
  @position += 1
  level = @position.trailing_zeros()
  if level == @slots.size { @slots.push(none) }
  @slots[level] = Slot { position: @position, value }
}

// Makes a saved position the newest, and drops those after it.
pub fn Checkpoints.rewind_to(edit self, position: Size) {
  require @get(position) is not none

  for edit slot in @slots {
    if slot is some(kept) and kept.position > position { slot = none }
  }

  @position = position
}

// Returns the newest saved position that's at least `distance` back, or else 0.
pub fn Checkpoints.position_back(self, distance: Size) -> Size {
  var newest: Size = 0
  for slot in @slots {
    if slot is some(kept) and newest < kept.position <= @position - distance {
      newest = kept.position
    }
  }

  newest
}

// Returns a saved position, at most `distance` back, whose state passes a test.
pub fn Checkpoints.find_within(self, distance: Size, matches: fn(T) -> Bool) -> Size? {
  for slot in @slots {
    if slot is some(kept) and @position - kept.position <= distance and matches(kept.value) {
      return kept.position
    }
  }

  if @position <= distance and matches(@start) { 0 } else { none }
}
