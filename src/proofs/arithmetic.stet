// Why a decoder reads back what an encoder wrote. The finished code, as a number, lies inside every
// interval that the encoder went through, so it's on the right side of every split.
part of arithmetic

// The round trip, for any bits and any chances. Nothing calls this: it's here for its claim.
pub fn reads_back(message: [Decision]) -> Bool {
  claim succeeds and result

  var encoder = Coder.encoder()
  for at, decision in message {
    invariant encoder.is_writing() and encoder.decisions == message[..at]

    _ = encoder.code(decision.bit, decision.chance)
  }

  var decoder = Coder.decoder(encoder.finish())
  for at, decision in message {
    invariant decoder.is_following(message) and decoder.decisions.size == at

    if decoder.code(none, decision.chance) != decision.bit { return false }
  }

  _ = decoder.finish()
  true
}

const top_place = 1 << 56

// An encoder's state, in exact arithmetic.
spec data Draft { written: List<u8> = [], low: Int = 0, high: Int = 256 * top_place - 1 }

spec fn Draft.is_ordered(self) -> Bool { 0 <= @low <= @high < 256 * top_place }
spec fn Draft.is_settled(self) -> Bool { @is_ordered() and @low / top_place < @high / top_place }

spec fn Draft.split(self, chance: Chance) -> Int {
  claim if @low < @high { @low <= result < @high }

  @low + (@high - @low) / certain * chance
}

spec fn Draft.narrowed(self, decision: Decision) -> Draft {
  split = @split(decision.chance)
  if decision.bit { Draft { ..self, high: split } } else { Draft { ..self, low: split + 1 } }
}

spec fn Draft.shifted(self) -> Draft {
  require @is_ordered()

  Draft {
    written: @written + [u8(@low / top_place)],
    low: @low % top_place * 256,
    high: @high % top_place * 256 + 255,
  }
}

spec fn Draft.settled(self) -> Draft {
  require @is_ordered()
  decreases 256 * top_place - (@high - @low)
  claim result.is_settled()

  if @is_settled() { self } else { @shifted().settled() }
}

spec fn draft_of(decisions: [Decision]) -> Draft {
  claim result.is_settled()

  last = decisions.last() else return Draft {}
  draft_of(decisions[..decisions.size - 1]).narrowed(last).settled()
}

// The bytes that an encoder writes for these decisions.
spec fn code_for(decisions: [Decision]) -> [u8] {
  draft = draft_of(decisions)
  draft.written + [u8(draft.low / top_place + 1)]
}

spec fn byte_at(code: [u8], at: Int) -> Int {
  if 0 <= at < code.size { code[at] } else { 0 }
}

// The eight bytes from `at` on, as a number.
spec fn window_at(code: [u8], at: Int) -> Int {
  (byte_at(code, at) << 56)
    + (byte_at(code, at + 1) << 48)
    + (byte_at(code, at + 2) << 40)
    + (byte_at(code, at + 3) << 32)
    + (byte_at(code, at + 4) << 24)
    + (byte_at(code, at + 5) << 16)
    + (byte_at(code, at + 6) << 8)
    + byte_at(code, at + 7)
}

spec fn Stream.input(self) -> [u8]? {
  if self is :reading(reader) { reader.bytes } else { none }
}

spec fn Reader.is_loaded(self) -> Bool { @window == window_at(@bytes, @next - 8) }

spec fn Draft.matches(self, interval: Interval, stream: Stream) -> Bool {
  @low == interval.low and @high == interval.high and match stream {
    :writing(bytes) => bytes == @written
    :reading(reader) => reader.next == @written.size + 8 and reader.is_loaded()
  }
}

proof fn window_slides(code: [u8], at: Int) {
  claim window_at(code, at) == byte_at(code, at) * top_place + window_at(code, at + 1) / 256
  claim window_at(code, at + 1) == window_at(code, at) % top_place * 256 + byte_at(code, at + 8)
}

// Whether an encoder in this state could go on to write `code`.
spec fn Draft.allows(self, code: [u8]) -> Bool {
  @written.size < code.size
    and @written == code[..@written.size]
    and @low <= window_at(code, @written.size) <= @high
}

proof fn settling_allows_no_more(draft: Draft, code: [u8]) {
  require draft.is_ordered(), draft.settled().allows(code)
  decreases 256 * top_place - (draft.high - draft.low)
  claim draft.allows(code)

  if not draft.is_settled() {
    settling_allows_no_more(draft.shifted(), code)
    window_slides(code, draft.written.size)
  }
}

proof fn every_draft_allows_the_code(message: [Decision], done: Int) {
  require 0 <= done <= message.size
  decreases message.size - done
  claim draft_of(message[..done]).allows(code_for(message))
  claim if done < message.size {
    draft_of(message[..done]).narrowed(message[done]).allows(code_for(message))
  }

  if done < message.size {
    every_draft_allows_the_code(message, done + 1)
    settling_allows_no_more(draft_of(message[..done]).narrowed(message[done]), code_for(message))
  }
}
