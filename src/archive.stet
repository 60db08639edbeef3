// Packs and unpacks whole files. The container holds the source's size, as a varint, and its code.
import leb128
import ./codec { Coded }
import ./container { Damage, Opened }
import ./ledger { Ledger }
import ./parser
import ./versions { Version }

// A source and its archive. `code_size` of the archive's bytes are the arithmetic coder's.
pub data Entry { source: List<u8>, archive: List<u8>, code_size: Size, ledger: Ledger }

// The archive is whole, but it declares a larger source than the caller will take.
pub data TooLarge {}

pub fn pack(source: [u8]) -> Entry {
  claim if succeeds { unpacks_to(result.archive, source) }
  claim if succeeds { result.archive.size == packed_size(source) }

  // A source is turned away just if it won't parse, and with the parser's own error.
  claim if fails error { parser.parse(source) fails found and error == found }
  claim if succeeds { parser.parse(source) succeeds }

  Coded { bytes, ledger, .. } = codec.encode(parser.parse(source))
  archive = wrap(source.size, bytes)

  // This doubles the time, but an entry that couldn't be unpacked would lose someone the contest.
  if not unpacks_to(archive, source) { panic("the archive doesn't unpack to its source") }
  Entry { source, archive, code_size: bytes.size, ledger }
}

// Returns the size of what `pack` makes, in half the time, since there's no archive to check.
pub fn packed_size(source: [u8]) -> Size {
  wrap(source.size, codec.encode(parser.parse(source)).bytes).size
}

fn wrap(source_size: Size, code: [u8]) -> List<u8> {
  var contents = List<u8>()
  leb128.put(edit contents, u64(source_size))
  container.seal(contents + code)
}

fn unpacks_to(archive: [u8], source: [u8]) -> Bool {
  entry = unpack(archive, source.size) catch _ { return false }
  entry.source == source
}

pub fn unpack(archive: [u8], max_source: Size = Size.largest()) -> Entry fails Damage | TooLarge {
  claim if container.is_refused(archive) { fails Damage }
  claim if container.is_cut_short(archive) { fails Damage }
  claim if succeeds {
    result.archive == archive and result.source.size <= max_source
  }

  claim if unwrap(archive) returns (_, declared, _) { (fails TooLarge) == (declared > max_source) }

  proof container.what_is_cut_short_is_refused(archive)
  (version, source_size, code) = unwrap(archive)
  if source_size > u64(max_source) { fail TooLarge {} }
  Coded { source, bytes, ledger } = codec.decode(version, code, Size(source_size)) catch _ {
    fail Damage.garbled
  }

  Entry { source, archive, code_size: bytes.size, ledger }
}

// Returns the format's version, the source's size, and its code.
fn unwrap(archive: [u8]) -> (Version, u64, [u8]) fails Damage {
  claim never panics

  Opened { version, contents } = container.open(archive)
  var start = 0
  size = leb128.read(contents, edit start) else fail :garbled
  (version, size, contents[start..])
}

pub proof fn what_is_wrapped_unwraps(source_size: Size, code: [u8]) {
  claim if wrap(source_size, code) returns archive {
    unwrap(archive) == (versions.latest, u64(source_size), code)
  }
}
