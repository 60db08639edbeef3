// Packs and unpacks whole files. The container holds the source's size, as a varint, and its code.
import leb128
import ./codec { Coded }
import ./container { Damage }
import ./ledger { Ledger }
import ./parser

// A source and its archive. `code_size` of the archive's bytes are the arithmetic coder's.
pub data Entry { source: List<u8>, archive: List<u8>, code_size: Size, ledger: Ledger }

pub fn pack(source: [u8]) -> Entry {
  claim if succeeds { unpacks_to(result.archive, source) }

  Coded { bytes, ledger, .. } = codec.encode(parser.parse(source))
  var contents = List<u8>()
  leb128.put(edit contents, u64(source.size))
  archive = container.seal(contents + bytes)

  // This doubles the time, but an entry that couldn't be unpacked would lose someone the contest.
  if not unpacks_to(archive, source) { panic("the archive doesn't unpack to its source") }
  Entry { source, archive, code_size: bytes.size, ledger }
}

fn unpacks_to(archive: [u8], source: [u8]) -> Bool {
  entry = unpack(archive) catch _ { return false }
  entry.source == source
}

pub fn unpack(archive: [u8]) -> Entry fails Damage {
  claim if container.is_refused(archive) { fails }
  claim if succeeds { result.archive == archive }

  contents = container.open(archive)
  var start = 0
  size = leb128.read(contents, edit start) else fail :garbled
  source_size = Size.of(size) else fail :garbled
  Coded { source, bytes, ledger } = codec.decode(contents[start..], source_size) catch _ {
    fail :garbled
  }

  Entry { source, archive, code_size: bytes.size, ledger }
}
