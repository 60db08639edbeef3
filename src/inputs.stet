// Reads the file that a command is given, and words the refusal if it won't do.
import cli
import io
import system
import ./archive { Entry }
import ./command_line { Bound, Listing }
import ./container
import ./costs
import ./report
import ./syntax_error { SyntaxError }

// A source or an archive that's turned away, with the message for the user.
pub data Refusal { message: Text }

fn over_bound(file: cli.File, bound: Bound) -> Refusal {
  size = report.in_bytes(bound.max_source)
  Refusal {
    message: "{file.text()}: the source is larger than {size}; raise --max-source to allow it",
  }
}

fn unparsable(file: cli.File, error: SyntaxError) -> Refusal {
  Refusal { message: "{file.text()}:{error.message()}" }
}

// Stops reading at the bound, so that a huge or endless source costs no more than that.
pub fn read_source(input: cli.File, bound: Bound) -> List<u8> {
  claim if succeeds { result.size <= bound.max_source }

  io.read(input.path(), bound.max_source) catch io.Error { reason: :too_large, .. } {
    fail over_bound(input, bound)
  }
}

// Only a source is bounded. The file may be a pipe, so this can't look first and then read it
// again.
pub fn read_source_or_archive(input: cli.File, bound: Bound) -> List<u8> {
  claim if succeeds {
    result.size <= bound.max_source or container.could_be_archive(result)
  }

  claim never uses files except [files.read]
  claim every contents: List<u8> {
    if io.holds(input.path().display(), contents) {
      is_over = contents.size > bound.max_source and not container.could_be_archive(contents)
      fails io.Error or if is_over { fails Refusal } else { succeeds and result == contents }
    }
  }

  var reader = io.reader(input.path()), bytes = List<u8>()
  while reader.fill(1) > 0 {
    invariant reader.name == input.path().display() and reader.end == system.no_limit
    invariant bytes.size <= bound.max_source or container.could_be_archive(bytes)
    invariant reader.position() == bytes.size
    invariant every contents: List<u8> {
      if io.holds(input.path().display(), contents) { bytes.is_prefix_of(contents) }
    }

    bytes.extend(reader.buffered())
    reader.skip(reader.buffered().size)
    if bytes.size > bound.max_source and not container.could_be_archive(bytes) {
      fail over_bound(input, bound)
    }
  }

  bytes
}

pub fn packed(file: cli.File, source: [u8]) -> Entry {
  claim if fails refusal {
    any archive.pack(_) failed error {
      refusal.message.starts_with("{file.text()}:{error.line}:{error.column}: ")
    }
  }

  archive.pack(source) catch error { fail unparsable(file, error) }
}

pub fn surveyed(file: cli.File, source: [u8], listing: Listing) -> costs.Survey {
  costs.survey(source, listing.only, listing.top) catch error { fail unparsable(file, error) }
}

pub fn unpacked(file: cli.File, bytes: [u8], bound: Bound) -> Entry {
  archive.unpack(bytes, bound.max_source) catch failure {
    fail match failure {
      container.Damage(damage) => Refusal { message: "{file.text()}: {damage.message}" }
      archive.TooLarge(_) => over_bound(file, bound)
    }
  }
}
