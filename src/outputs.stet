// The files that commands write, and the checks that keep a write from losing what they hold.
import cli
import io
import system { Setting }
import ./container

// A file that's to be written. Its name is as it was typed, which a Path doesn't keep.
pub data Output { name: Setting, path: Path }

pub fn Output.new(file: cli.File) -> Output { Output { name: file.setting(), path: file.path() } }

// Why an output or a backup can't be written, as the whole line to show the user.
pub data CannotWrite { message: LogLine }

fn needs_force(reason: Str) -> CannotWrite {
  CannotWrite { message: "kickpack: {system.unquoted_line(reason)}; give --force to replace it" }
}

fn unchecked(error: io.Error) -> Text { "{error.unquoted()}, so it can't be checked" }

pub fn Output.check_isnt_input(self, input: cli.File) {
  if io.is_same_file(input.path(), @path) {
    fail CannotWrite { message: "kickpack: the output would replace the input" }
  }
}

// These names look like ordinary files if the stream has been sent to one, but a write to them
// replaces nothing.
const standard_streams = ["/dev/stdout", "/dev/stderr", "/dev/fd/1", "/dev/fd/2"]

// Returns the start of what a write would lose, up to `count` bytes.
fn Output.bytes_at_risk(self, count: Size) -> List<u8> {
  if standard_streams.has(@name) { return [] }
  stat = io.stat(@path) else return []
  if stat.kind != :file or stat.size == 0 { return [] }
  var reader = io.reader(@path)
  _ = reader.fill(count)
  copy reader.buffered().first_items(count)
}

// Whether writing `bytes` would lose something that it holds.
pub fn Output.would_lose(self, bytes: [u8]) -> Bool {
  claim if succeeds and result { holds_other_than(self, bytes) }

  at_risk = @bytes_at_risk(bytes.size + 1)
  not at_risk.is_empty() and at_risk != bytes
}

pub fn Output.check_loses_only_an_archive(self) {
  at_risk = @bytes_at_risk(1) catch error { fail needs_force(unchecked(error)) }
  if not container.could_be_archive(at_risk) { fail needs_force("{@name} isn't an archive") }
}

// What needs `--force` to replace anything but a copy of itself. It decides how that's worded.
pub type Payload = unpacked_source | archive_of_empty_source

pub fn Output.check_loses_nothing(self, bytes: [u8], payload: Payload) {
  loses = @would_lose(bytes) catch error {
    fail needs_force(match payload {
      :unpacked_source => unchecked(error)
      :archive_of_empty_source => "the source is empty, and {unchecked(error)}"
    })
  }

  if loses {
    fail needs_force(match payload {
      :unpacked_source => "{@name} differs from the source in the archive"
      :archive_of_empty_source => "the source is empty, but {@name} isn't"
    })
  }
}

// With no output, it prints the source.
pub fn write_source(output: Output?, source: [u8]) {
  claim before io.save_or_print(path, _) { path == output?.path }
  claim if succeeds and output is none { io.printed() == source }

  io.save_or_print(output?.path, add => add(source))
}

// The rest are terms for the claims on what a command may replace.

spec fn is_stream(name: Str) -> Bool {
  name is "/dev/stdout" | "/dev/stderr" | "/dev/fd/1" | "/dev/fd/2"
}

spec fn holds_nothing(found: io.Stat?) -> Bool {
  if found is some(stat) { stat.kind != :file or stat.size == 0 }
}

// Whether it's a standard stream, or was last seen to be missing, empty or not an ordinary file.
spec fn has_nothing_to_lose(output: Output) -> Bool {
  is_stream(output.name) or (last io.stat(output.path) returned found and holds_nothing(found))
}

// Whether any look, and not just the last, found it missing, empty or not an ordinary file.
pub spec fn once_held_nothing(output: Output) -> Bool {
  any io.stat(path) returned found { path == output.path and holds_nothing(found) }
}

pub spec fn loses_only_an_archive(output: Output) -> Bool {
  has_nothing_to_lose(output) or every contents: List<u8> {
    if io.holds(output.path.display(), contents) { contents.is_empty() or contents[0] == 0xfb }
  }
}

pub spec fn loses_nothing(output: Output, bytes: [u8]) -> Bool {
  has_nothing_to_lose(output) or every contents: List<u8> {
    if io.holds(output.path.display(), contents) { contents.is_empty() or contents == bytes }
  }
}

pub spec fn holds_other_than(output: Output, bytes: [u8]) -> Bool {
  every contents: List<u8> {
    if io.holds(output.path.display(), contents) { not contents.is_empty() and contents != bytes }
  }
}
