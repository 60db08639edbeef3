type Nibble = Int where 0 <= it < 16
type Value = choice(Nibble) | flag(Bool) | nibble(Nibble)

// Codes the values, or if `is_reading`, ones of the same kinds. Each is the next one's context.
fn code_all(edit channel: Channel, values: [Value], is_reading: Bool) -> List<Value> {
  var mixer = Mixer.new("test", 1), coded = List<Value>(), previous = 0
  for value in values {
    contexts = [0, previous]
    question = Question {
      part: :names,
      kind: 0,
      contexts,
      guesses: [Guess { answer: previous, strength: 1 }, Guess {}],
    }

    match value {
      :choice(n) => {
        previous = channel.code_choice(edit mixer, question, 16, if is_reading { none } else { n })
        coded.push(:choice(previous))
      }
      :nibble(n) => {
        previous = channel.code_nibble(edit mixer, question, if is_reading { none } else { n })
        coded.push(:nibble(previous))
      }
      :flag(flag) => coded.push(
        :flag(channel.code_flag(edit mixer, question, if is_reading { none } else { flag }))
      )
    }
  }

  coded
}

test "what's written is read back, even when contexts collide" (values: List<Value>) {
  var writer = Channel.new(Coder.encoder(), line_size)
  expect code_all(edit writer, values, false) == values
  var reader = Channel.new(Coder.decoder(writer.coder.finish()), line_size)
  expect code_all(edit reader, values, true) == values
}

test "a pattern is learned, and the ledger agrees with the bytes written" {
  var writer = Channel.new(Coder.encoder(), 1 << 16)
  _ = code_all(edit writer, List.filled_by(4000, i => Value.nibble(i * 7 % 16)), false)
  bytes = writer.ledger.cost(:names).bits / 8.0
  expect writer.ledger.cost(:syntax).bits == 0.0
  size = F64(writer.coder.finish().size)
  expect size < 50.0 and size.is_near(bytes, 1.0)
}
