// Packs and unpacks whole files. The container holds the source's size as a varint, and then its
// code.
import leb128
import ./codec { Coded }
import ./container { Damage }
import ./ledger { Ledger }
import ./parser

pub data Packed { archive: List<u8>, ledger: Ledger }

pub fn pack(source: [u8]) -> Packed {
  claim if succeeds { unpacks_to(result.archive, source) }

  Coded { bytes, ledger, .. } = codec.encode(parser.parse(source))
  var contents = List<u8>()
  leb128.put(edit contents, u64(source.size))
  archive = container.seal(contents + bytes)

  // This doubles the time, but an entry that couldn't be unpacked would lose someone the contest.
  if not unpacks_to(archive, source) { panic("the archive doesn't unpack to its source") }
  Packed { archive, ledger }
}

fn unpacks_to(archive: [u8], source: [u8]) -> Bool {
  unpacked = unpack(archive) catch _ { return false }
  unpacked.source == source
}

pub data Unpacked { source: List<u8>, ledger: Ledger }

pub fn unpack(archive: [u8]) -> Unpacked fails Damage {
  claim if container.is_refused(archive) { fails }

  contents = container.open(archive)
  var start = 0
  size = leb128.read(contents, edit start) else fail :garbled
  source_size = Size.of(size) else fail :garbled
  Coded { source, ledger, .. } = codec.decode(contents[start..], source_size) catch _ {
    fail :garbled
  }

  Unpacked { source, ledger }
}
