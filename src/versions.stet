// The versions of the archive's format. Every one of them can be unpacked.

// `max_correction` limits what a mixer learns for a counter's state. With no limit, those drift on
// text that's hard to predict, and after a megabyte of it they swamp the counters' own opinions.
pub table Version | byte: u8 | max_correction: F32 {
  v1              | 1        | F32.infinity()
  v2              | 2        | 1.0
}

// The version that's written. Any change to the grammar or the models needs a new one.
pub const latest: Version = :v2

pub fn Version.from_byte(byte: u8) -> Version? {
  claim every version: Version { (result == version) == (version.byte == byte) }

  Version.all.first_where(version => version.byte == byte)
}
