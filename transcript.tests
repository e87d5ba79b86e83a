fn transcript_of(bits: [Bool]) -> Transcript {
  var transcript = Transcript.new()
  for bit in bits { transcript.push(bit) }
  transcript
}

test "the first turn is the highest bit" {
  transcript = transcript_of([true, false, true, false, false, false, false, true, true])
  expect transcript.bytes == [0b1010_0001, 0b1000_0000]
  expect "{transcript}" == "101000011"
}

type Step = push(List<Bool>) | drop(u8)

test "it behaves like a list of bits, and keeps no trace of what was dropped" (steps: List<Step>) {
  var transcript = Transcript.new(), model = List<Bool>()
  for step in steps {
    match step {
      :push(bits) => {
        for bit in bits { transcript.push(bit) }
        model.extend(bits)
      }
      :drop(count) => {
        model.truncate(model.size - Int(count) % (model.size + 1))
        transcript.truncate(model.size)
      }
    }

    expect transcript.bits() == model
    expect transcript == transcript_of(model)
  }
}

test "extending a transcript gives the start of a longer one, wherever in a byte each ends" (
  start: List<Bool>,
  rest: List<Bool>,
  left_out: List<Bool>,
) {
  var transcript = transcript_of(start)
  transcript.extend_to(transcript_of(start + rest + left_out), start.size + rest.size)
  expect transcript == transcript_of(start + rest)
}
