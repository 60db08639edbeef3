// A binary arithmetic coder. One call both writes and reads, so that the models above it are
// written once and can't differ between packing and unpacking. Throughout them, a parameter named
// `actual` is the value to write, or none when it's to be read.
part proofs/arithmetic

// How likely a bit is to be true, out of `certain`.
pub type Chance = Int where 0 < it < certain
pub const certain = 1 << 16

// The bytes being read aren't what any encoder wrote.
pub data Garbled {}

// The numbers that the bits so far leave possible, apart from the leading bytes that they share.
data Interval { low: u64 = 0, high: u64 = u64.max_value() }

// `window` holds the eight bytes before `next`. Bytes past the end count as zeros.
data Reader { bytes: List<u8>, next: Size = 0, window: u64 = 0 }

type Stream = writing(List<u8>) | reading(Reader)

pub data Decision { bit: Bool, chance: Chance }

pub type Coder {
  interval: Interval = Interval {},
  stream: Stream,
  // All that has been written or read.
  decisions: ProofOnly<List<Decision>> = proof_only([]),
}
  claim draft_of(@decisions).matches(@interval, @stream)

pub spec fn Coder.is_writing(self) -> Bool { @stream is :writing(_) }

// Whether it's reading what an encoder wrote for `message`, and has been right so far.
spec fn Coder.is_following(self, message: [Decision]) -> Bool {
  @stream is :reading(reader)
    and reader.bytes == code_for(message)
    and @decisions.size <= message.size
    and @decisions == message[..@decisions.size]
}

// The encoder ends with one byte of the window, and leaves out the rest.
const omitted_bytes = 7

pub fn Coder.encoder() -> Coder { Coder { stream: :writing([]) } }

pub fn Coder.decoder(bytes: [u8]) -> Coder {
  claim result.stream is :reading(reader) and reader.bytes == bytes and result.decisions.is_empty()

  var reader = Reader { bytes }
  for _ in 0..8 { reader.advance() }
  Coder { stream: :reading(reader) }
}

// Returns the last number that stands for true. The rest of the interval stands for false.
fn Interval.split(self, chance: Chance) -> u64 {
  require @low < @high

  // However sure the model is, either bit can still be coded.
  claim @low <= result < @high

  @low + ((@high - @low) >> 16) * u64(chance)
}

// Writes or reads one bit, and returns it.
pub fn Coder.code(edit self, actual: Bool?, chance: Chance) -> Bool {
  proved require if @is_writing() { actual is not none }
  claim never panics except [Reader.advance]  // That only counts the bytes that are read.
  claim @is_writing() == old @is_writing()
  claim if @is_writing() { succeeds and actual == result }
  claim if succeeds {
    @decisions == old @decisions + [Decision { bit: result, chance }]
  }

  // A decoder that's given the chance that the encoder had gets the encoder's bit.
  claim every message: List<Decision> {
    if (old self).is_following(message)
        and message.get(old @decisions.size) is some(next)
        and next.chance == chance {
      succeeds and result == next.bit and @is_following(message)
    }
  } by {
    if old @decisions.size < message.size {
      every_draft_allows_the_code(message, old @decisions.size)
      every_draft_allows_the_code(message, old @decisions.size + 1)
    }
  }

  split = @interval.split(chance)
  bit = match @stream {
    :writing(_) => actual else panic("an encoder is given every bit")
    :reading(reader) => reader.window <= split
  }

  spec var draft = draft_of(@decisions).narrowed(Decision { bit, chance })
  @decisions = proof_only(@decisions + [Decision { bit, chance }])
  if bit { @interval.high = split } else { @interval.low = split + 1 }
  while @interval.low >> 56 == @interval.high >> 56 {
    invariant draft.is_ordered() and draft.matches(@interval, @stream)
    invariant draft.settled() == draft_of(@decisions)
    invariant @stream.input() == old @stream.input()

    match edit @stream {
      :writing(bytes) => bytes.push(u8(@interval.low >> 56))
      :reading(reader) => reader.advance()
    }

    @interval = @interval.shifted()
    spec draft = draft.shifted()
  }

  if @stream is :reading(reader) and reader.next > reader.bytes.size + omitted_bytes {
    fail Garbled {}
  }

  bit
}

fn Interval.shifted(self) -> Interval {
  claim result.low == @low % top_place * 256 and result.high == @high % top_place * 256 + 255

  Interval { low: @low <<% 8, high: (@high <<% 8) | 0xff }
}

fn Reader.advance(edit self) {
  claim @bytes == old @bytes and @next == old @next + 1
  claim if old @is_loaded() { @is_loaded() }

  @window = (@window <<% 8) | u64(@bytes.get(@next) else 0)
  @next += 1
}

// Returns the coded bytes. A decoder fails unless its input ends just as an encoder's would have.
pub fn Coder.finish(take self) -> List<u8> {
  claim never panics
  claim if old @is_writing() { succeeds and result == code_for(old @decisions) }
  claim if (old self).is_following(old @decisions) { succeeds }

  // The interval's ends differ in their first byte, so this byte and then zeros is inside it.
  last = u8(@interval.low >> 56) + 1
  match take @stream {
    :writing(bytes) => bytes + [last]
    :reading(reader) => {
      is_at_end = reader.next == reader.bytes.size + omitted_bytes
      if not is_at_end or reader.window != u64(last) << 56 { fail Garbled {} }
      reader.bytes
    }
  }
}
