// A binary arithmetic coder. One call both writes and reads, so that the models above it are
// written once and can't differ between packing and unpacking. Throughout them, a parameter named
// `actual` is the value to write, or none when it's to be read.

// How likely a bit is to be true, out of `certain`.
pub type Chance = Int where 0 < it < certain
pub const certain = 1 << 16

// The bytes being read aren't what any encoder wrote.
pub data Garbled {}

// The numbers that the bits so far leave possible, apart from the leading bytes that they share.
data Interval { low: u64 = 0, high: u64 = u64.max_value() }

// `window` holds the eight bytes before `next`. Bytes past the end count as zeros.
data Reader { bytes: List<u8>, next: Size = 0, window: u64 = 0 }

type Stream = writing(List<u8>) | reading(Reader)
pub type Coder { interval: Interval = Interval {}, stream: Stream }

// The encoder ends with one byte of the window, and leaves out the rest.
const omitted_bytes = 7

pub fn Coder.encoder() -> Coder { Coder { stream: :writing([]) } }

pub fn Coder.decoder(bytes: [u8]) -> Coder {
  var reader = Reader { bytes }
  for _ in 0..8 { reader.advance() }
  Coder { stream: :reading(reader) }
}

// Returns the last number that stands for true. The rest of the interval stands for false.
fn Interval.split(self, chance: Chance) -> u64 {
  require @low < @high

  // However sure the model is, either bit can still be coded.
  claim @low <= result < @high

  @low + ((@high - @low) >> 16) * u64(chance)
}

// Writes or reads one bit, and returns it.
pub fn Coder.code(edit self, actual: Bool?, chance: Chance) -> Bool {
  split = @interval.split(chance)
  bit = match @stream {
    :writing(_) => actual else panic("an encoder is given every bit")
    :reading(reader) => reader.window <= split
  }

  if bit { @interval.high = split } else { @interval.low = split + 1 }
  while @interval.low >> 56 == @interval.high >> 56 { @shift_byte() }
  bit
}

fn Coder.shift_byte(edit self) {
  match edit @stream {
    :writing(bytes) => bytes.push(u8(@interval.low >> 56))
    :reading(reader) => {
      reader.advance()
      if reader.next > reader.bytes.size + omitted_bytes { fail Garbled {} }
    }
  }

  @interval = Interval { low: @interval.low <<% 8, high: (@interval.high <<% 8) | 0xff }
}

fn Reader.advance(edit self) {
  @window = (@window <<% 8) | u64(@bytes.get(@next) else 0)
  @next += 1
}

// Returns the coded bytes. A decoder fails unless its input ends just as an encoder's would have.
pub fn Coder.finish(take self) -> List<u8> {
  // The interval's ends differ in their first byte, so this byte and then zeros is inside it.
  last = u8(@interval.low >> 56) + 1
  match take @stream {
    :writing(bytes) => bytes + [last]
    :reading(reader) => {
      is_at_end = reader.next == reader.bytes.size + omitted_bytes
      if not is_at_end or reader.window != u64(last) << 56 { fail Garbled {} }
      reader.bytes
    }
  }
}
