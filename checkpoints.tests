// Saves each position's own number, up to `last`.
fn counted_to(last: Int) -> Checkpoints<Int> {
  var saved = Checkpoints.new(0)
  for n in 1..=last { saved.save(n) }
  saved
}

fn Checkpoints.positions(self) -> List<Size> {
  var positions = List<Size>()
  for position in 0..=@position {
    if @get(position) is not none { positions.push(position) }
  }

  positions
}

expect counted_to(0).positions() == [0]
expect counted_to(13).positions() == [0, 8, 10, 12, 13]
expect counted_to(16).positions() == [0, 8, 12, 14, 15, 16]
expect counted_to(1_000_000).count() == 21

test "without rewinds, there's always a saved position within four times the distance asked for" {
  last = each(1..200)
  saved = counted_to(last)
  expect saved.position_back(0) == last
  for distance in [1, 2, 4, 8, 16, 32] {
    expect min(distance, last) <= last - saved.position_back(distance) < 4 * distance
  }
}

type Step = save(u8) | rewind(u8)

test "what's kept is a thinned copy of a list that keeps everything" (steps: List<Step>) {
  // Every value is different, so one from an abandoned branch would be noticed.
  var saved = Checkpoints.new(0), model: List<Int> = [0], saves = 0, farthest = 0
  for step in steps {
    match step {
      :save(count) => for _ in 0..count % 20 {
        saves += 1
        saved.save(saves)
        model.push(saves)
      }
      :rewind(distance) => {
        position = saved.position_back(distance)
        expect position == (saved.positions().filter(p => p < model.size - distance).max() else 0)
        saved.rewind_to(position)
        model.truncate(position + 1)
      }
    }

    farthest = max(farthest, saved.position)
    expect saved.position == model.size - 1 and saved.latest() == model[model.size - 1]
    expect saved.positions().all(position => saved.get(position) == model[position])
    expect saved.count() == saved.positions().size
    expect saved.count() <= 1 + farthest.bit_width()
  }
}

test "a search finds only what's kept and near enough" {
  saved = counted_to(13)
  expect saved.find_within(3, n => n == 10) == 10
  expect saved.find_within(2, n => n == 10) is none
  expect saved.find_within(13, n => n == 11) is none
  expect saved.find_within(13, n => n == 0) == 0
  expect saved.find_within(12, n => n == 0) is none
}

test "positions that are skipped have no state, and the rest are thinned as usual" {
  var saved = counted_to(3)
  saved.save_at(20, 20)
  expect saved.positions() == [0, 2, 3, 20]
  saved.save(21)
  expect saved.positions() == [0, 2, 20, 21] and saved.latest() == 21
}

test "the floor stays where it's set, until a rewind goes back past it" {
  var saved = counted_to(3)
  saved.pin()
  saved.set_floor(3)
  for n in 4..=13 { saved.save(n) }
  saved.rewind_to(3)
  expect saved.floor == 3
  saved.rewind_to(0)
  expect saved.floor == 0
}

test "a pinned position outlasts the thinning, until a rewind goes back past it" {
  var saved = counted_to(3)
  saved.pin()
  for n in 4..=13 { saved.save(n) }
  expect saved.positions() == [0, 3, 8, 10, 12, 13] and saved.count() == 6
  expect saved.position_back(6) == 3 and saved.position_back(11) == 0
  expect saved.find_within(10, n => n == 3) == 3 and saved.find_within(9, n => n == 3) is none

  saved.rewind_to(3)
  expect saved.positions() == [0, 3] and saved.latest() == 3
  saved.rewind_to(0)
  for n in 1..=3 { saved.save(-n) }
  expect saved.latest() == -3
}
