// The envelope around an archive's contents, which shows whether they've arrived whole.
//
//   1 byte    0xfb, which can't begin a Kick source or any UTF-8 text
//   1 byte    the format's version
//   varint    the size of the contents
//   ...       the contents
//   4 bytes   the CRC-32 of all the bytes before it, lowest byte first
must not panic

import crc
import leb128
import ./versions { Version }

const mark: u8 = 0xfb
const checksum_size = 4

pub table Damage  | message: Str {
  not_an_archive  | "this isn't a Kick archive"
  unknown_version | "this archive is damaged, or comes from a later version of kickpack"
  truncated       | "this archive is truncated: it's shorter than its header says"
  trailing_bytes  | "this archive is damaged: it's longer than its header says"
  bad_checksum    | "this archive is damaged: its checksum is wrong"
  garbled         | "this archive is damaged: its contents don't decode"
}

pub data Opened { version: Version, contents: [u8] }

// An empty file may be an archive that has lost all its bytes.
pub fn could_be_archive(bytes: [u8]) -> Bool {
  claim if is_cut_short(bytes) { result }

  bytes.is_empty() or bytes[0] == mark
}

pub fn seal(contents: [u8]) -> List<u8> {
  var archive: List<u8> = [mark, versions.latest.byte]
  leb128.put(edit archive, u64(contents.size))
  archive.extend(contents)
  archive.put_le32(crc.crc32(0, archive))
  archive
}

pub fn open(archive: [u8]) -> Opened fails Damage {
  claim never panics

  if archive.is_empty() { fail :truncated }
  if archive[0] != mark { fail :not_an_archive }
  version = Version.from_byte(archive.get(1) else fail :truncated) else fail :unknown_version

  var start = 2
  size = leb128.read(archive, edit start) else fail :truncated
  end = archive.size - checksum_size
  if end < start or size > u64(end - start) { fail :truncated }
  if size < u64(end - start) { fail :trailing_bytes }
  if archive.le32(end) != crc.crc32(0, archive[..end]) { fail :bad_checksum }
  Opened { version, contents: archive[start..end] }
}

pub spec fn is_refused(archive: [u8]) -> Bool {
  _ = open(archive) catch _ { return true }
  false
}

// Whether this is the start of a sound archive, without its end.
pub spec fn is_cut_short(bytes: [u8]) -> Bool {
  any whole: List<u8> {
    not is_refused(whole) and bytes.size < whole.size and bytes == whole[..bytes.size]
  }
}

pub proof fn what_is_sealed_opens(contents: [u8]) {
  claim not is_refused(seal(contents))
    and open(seal(contents)) == Opened { version: versions.latest, contents }
}

pub proof fn any_cut_is_refused(archive: [u8], size: Size) {
  require not is_refused(archive), size < archive.size
  claim is_refused(archive[..size])

  // If the cut leaves the header whole, it still gives the old size.
  if size >= 2 {
    prove archive[..size][2..] == archive[2..][..size - 2]
    cut_keeps_varint_end(archive[2..], size - 2, 0)
    cut_keeps_varint_value(archive[2..], size - 2, leb128.end(archive[2..][..size - 2], 0))
  }
}

pub proof fn what_is_cut_short_is_refused(bytes: [u8]) {
  claim every whole: List<u8> {
    if not is_refused(whole) and bytes.size < whole.size and bytes == whole[..bytes.size] {
      is_refused(bytes)
    }
  } by {
    if not is_refused(whole) and bytes.size < whole.size { any_cut_is_refused(whole, bytes.size) }
  }
}

proof fn cut_keeps_varint_end(bytes: [u8], size: Int, at: Int) {
  require 0 <= size <= bytes.size
  claim leb128.end(bytes[..size], at) == 0 or leb128.end(bytes[..size], at) == leb128.end(bytes, at)

  if 0 <= at < size { cut_keeps_varint_end(bytes, size, at + 1) }
}

proof fn cut_keeps_varint_value(bytes: [u8], size: Int, end: Int) {
  require 0 <= end <= size <= bytes.size
  claim leb128.value(bytes[..size], end) == leb128.value(bytes, end)

  if end > 0 { cut_keeps_varint_value(bytes, size, end - 1) }
}

pub proof fn any_changed_byte_is_refused(archive: [u8], changed: [u8], at: Size) {
  require not is_refused(archive), at < archive.size, changed.size == archive.size
  require changed == archive.with_item_at(at, changed[at]), changed[at] != archive[at]
  claim is_refused(changed)

  end = archive.size - checksum_size
  if at < end { crc.crc32_shows_change(0, archive[..end], at, changed[at]) }
}
