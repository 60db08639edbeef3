// The kickpack command. It runs what the command line asks for, and chooses the exit code.
import cli
import file_changes { Writer }
import file_details
import io
import system { Setting }
import ./archive { Entry }
import ./codec
import ./command_line { BackupFlag, Command, Contest, ForceFlag }
import ./container
import ./costs
import ./generator
import ./inputs { Refusal }
import ./parser
import ./report

// All that `pack` saves is the archive of its input, in the file that was named for that, and with
// the options that were given. The claims on `save_entry` say what it may replace.
claim before save_entry(input, output, entry, forcing, backing_up) {
  any cli.read<Command>(_, _, _, _, _) returned :pack(from, to, _, force, backup, _) {
    (input, output, forcing, backing_up) == (from, to, force, backup)
      and spares(input, output)
      and was_read(input, entry.source)
      and is_archive_of(input, entry.archive)
  }
}

// All that `unpack` writes is the source that its input holds, where it was asked to.
claim before write_source(destination, bytes) {
  any cli.read<Command>(_, _, _, _, _) returned :unpack(input, output, _, _) {
    destination == output and spares(input, output) and is_source_in(input, bytes)
  }
}

// Unless it's forced to, `unpack` never changes what a file holds.
claim before write_source(destination, bytes) {
  any cli.read<Command>(_, _, _, _, _) returned :unpack(_, _, forcing, _) {
    if destination is some(output) {
      forcing.force or has_nothing_to_lose(Output(output)) or every contents: List<u8> {
        if io.holds(output.path().display(), contents) { contents.is_empty() or contents == bytes }
      }
    }
  }
}

// No source that's larger than `--max-source` is parsed, decoded or written.
claim before parser.parse(source) { is_allowed(source.size) or source == codec.primer }
claim before codec.decode(_, _, source_size) { is_allowed(source_size) }
claim before write_source(_, source) { is_allowed(source.size) }

// Nothing is written in any other way, or for a source or an archive that's refused.
claim before io.save_or_print(_, _) { archive.unpack returned _ }
claim never uses io.save_or_print except [write_source]
claim never uses save_archive except [save_entry]
claim never uses io.save except [save_archive]
claim never uses io.copy_file except [save_archive]
claim never uses file_changes.save_by_writer except [save_archive]
claim never uses io.Folder.lock except [save_entry]

claim never uses files except [
  io.read,
  io.is_same_file,
  io.stat,
  io.stat_no_follow,
  io.open,
  io.File.read_all,
  io.reader,
  io.Reader.fill,
  file_details.resolve_link,
  file_details.with_parent,
  file_details.metadata_of,
  io.Folder.lock,
  io.copy_file,
  io.save,
  io.save_or_print,
  file_changes.save_by_writer,
  Writer.add,
  Writer.sync,
]

spec fn spares(input: cli.File, output: cli.File?) -> Bool {
  if output is some(file) {
    io.is_same_file(input.path(), file.path()) returned false
  } else {
    true
  }
}

spec fn is_stream(name: Str) -> Bool {
  name is "/dev/stdout" | "/dev/stderr" | "/dev/fd/1" | "/dev/fd/2"
}

spec fn holds_nothing(found: io.Stat?) -> Bool {
  if found is some(stat) { stat.kind != :file or stat.size == 0 }
}

// Whether it's a standard stream, or was last seen to be missing, empty or not an ordinary file.
spec fn has_nothing_to_lose(output: Output) -> Bool {
  is_stream(output.name) or (last io.stat(output.path) returned found and holds_nothing(found))
}

spec fn loses_only_an_archive(output: Output) -> Bool {
  has_nothing_to_lose(output) or every contents: List<u8> {
    if io.holds(output.path.display(), contents) { contents.is_empty() or contents[0] == 0xfb }
  }
}

// Whether it was seen to have nothing that saving `bytes` would lose.
spec fn loses_nothing(output: cli.File, bytes: [u8]) -> Bool {
  is_stream(output.text())
    or (any io.stat(path) returned found { path == output.path() and holds_nothing(found) })
    or every contents: List<u8> {
      if io.holds(output.path().display(), contents) { contents.is_empty() or contents == bytes }
    }
}

// Whether a copy wouldn't put a damaged archive in place of a sound one.
spec fn spoils_nothing(from: Path, to: Path) -> Bool {
  every copied: List<u8>, replaced: List<u8> {
    if io.holds(from.display(), copied) and io.holds(to.display(), replaced) {
      container.is_refused(replaced) or not container.is_refused(copied)
    }
  }
}

spec fn was_no_link(file: Path) -> Bool {
  any io.stat_no_follow(path) returned found {
    path == file and if found is some(stat) { stat.kind != :link }
  }
}

spec fn is_allowed(source_size: Int) -> Bool {
  any cli.read<Command>(_, _, _, _, _) returned command {
    match command {
      :pack(_, _, _, _, _, bound) | :unpack(_, _, _, bound) => source_size <= bound.max_source
      :report(_, _, bound) | :costs(_, _, _, bound) => source_size <= bound.max_source
      :generate(_) => false
    }
  }
}

spec fn was_read(input: cli.File, bytes: [u8]) -> Bool {
  (any io.read(path, _) returned contents { path == input.path() and contents == bytes })
    or any inputs.read_source_or_archive(file, _) returned contents {
      file == input and contents == bytes
    }
}

spec fn is_archive_of(input: cli.File, bytes: [u8]) -> Bool {
  any archive.pack(source) returned entry { was_read(input, source) and bytes == entry.archive }
}

spec fn is_source_in(input: cli.File, bytes: [u8]) -> Bool {
  any archive.unpack(given, _) returned entry { was_read(input, given) and bytes == entry.source }
}

spec fn has_io_failed() -> Bool {
  io.is_same_file failed _
    or io.read failed _
    or inputs.read_source_or_archive failed io.Error
    or write_source failed _
    or io.write_stdout failed _
}

spec fn has_refused_input() -> Bool {
  inputs.read_source failed Refusal
    or inputs.read_source_or_archive failed Refusal
    or archive.pack failed _
    or archive.unpack failed _
    or costs.survey failed _
}

// `unpack` keeps an output only without `--force`, and only once the archive has been accepted.
spec fn has_kept_output() -> Bool {
  any cli.read<Command>(_, _, _, _, _) returned :unpack(_, _, forcing, _) {
    not forcing.force and archive.unpack returned _ and check_changes_nothing failed _
  }
}

spec fn code_for(archive_size: Int, contest: Contest) -> u8 {
  if contest.limit is some(limit) and archive_size > limit { 3 } else { 0 }
}

table Exit   | code: u8 {
  done       | 0
  refused    | 1
  cannot_run | 2
  too_large  | 3
}

// Why an output or a backup can't be written, as the whole line to show the user.
data CannotWrite { message: LogLine }

fn needs_force(reason: Str) -> CannotWrite {
  CannotWrite { message: "kickpack: {system.unquoted_line(reason)}; give --force to replace it" }
}

fn check_apart(input: cli.File, output: cli.File?) {
  if output is some(file) and io.is_same_file(input.path(), file.path()) {
    fail CannotWrite { message: "kickpack: the output would replace the input" }
  }
}

// These names look like ordinary files if the stream has been sent to one, but a write to them
// replaces nothing.
const standard_streams = ["/dev/stdout", "/dev/stderr", "/dev/fd/1", "/dev/fd/2"]

// A file that's to be written. Its name is as it was typed, which a Path doesn't keep.
data Output { name: Text, path: Path }

fn Output.new(file: cli.File) -> Output { Output { name: file.text(), path: file.path() } }

// Returns the start of what would be lost by writing to `output`, up to `count` bytes.
fn bytes_at_risk(output: Output, count: Size) -> List<u8> {
  if standard_streams.has(output.name) { return [] }
  stat = io.stat(output.path) else return []
  if stat.kind != :file or stat.size == 0 { return [] }
  var reader = io.reader(output.path)
  _ = reader.fill(count)
  copy reader.buffered().first_items(count)
}

// Whether writing `bytes` to `output` would lose something that it holds.
fn would_lose(output: Output, bytes: [u8]) -> Bool {
  claim if succeeds and result {
    every contents: List<u8> {
      if io.holds(output.path.display(), contents) { not contents.is_empty() and contents != bytes }
    }
  }

  at_risk = bytes_at_risk(output, bytes.size + 1)
  not at_risk.is_empty() and at_risk != bytes
}

fn unchecked(error: io.Error) -> Text { "{error.unquoted()}, so it can't be checked" }

fn check_replaces_archive(output: Output) {
  at_risk = bytes_at_risk(output, 1) catch error { fail needs_force(unchecked(error)) }
  if not container.could_be_archive(at_risk) { fail needs_force("{output.name} isn't an archive") }
}

fn check_changes_nothing(output: cli.File, source: [u8]) {
  differs = would_lose(Output(output), source) catch error { fail needs_force(unchecked(error)) }
  if differs {
    fail needs_force("{output.text()} differs from the source in the archive")
  }
}

// An empty source parses, but it's also what a pipe gives when it fails.
fn check_wipes_nothing(output: Output, empty_archive: [u8]) {
  wipes = would_lose(output, empty_archive) catch error {
    fail needs_force("the source is empty, and {unchecked(error)}")
  }

  if wipes {
    fail needs_force("the source is empty, but {output.name} isn't")
  }
}

fn backup_name(name: Setting) -> Setting {
  if not name.ends_with(".kpk") { return "{name}.bak" }

  // `with_extension` won't do, since it finds no extension in a file that's named just `.kpk`.
  parts = name.split_settings(".kpk")
  var stem = parts[0]
  for part in parts[1..parts.size - 1] { stem = "{stem}.kpk{part}" }
  "{stem}.bak"
}

fn backup_of(output: cli.File) -> Output {
  name = backup_name(output.setting())
  Output { name: "{name}", path: "{name}" }
}

fn is_link(path: Path) -> Bool { io.stat_no_follow(path) is some(stat) and stat.kind == :link }

// A backup that can't be made even with `--force`.
fn unfit(backup: Output, reason: Str) -> CannotWrite {
  CannotWrite { message: system.unquoted_line("kickpack: the backup {backup.name} {reason}") }
}

fn check_backup_fit(input: Path, output: Path, backup: Output) {
  if io.is_same_file(input, backup.path) { fail unfit(backup, "would replace the input") }

  if io.stat(backup.path) is some(stat) and stat.kind != :file {
    fail unfit(backup, "isn't an ordinary file")
  }

  // A save follows a symbolic link, but it parts two hard links.
  if io.is_same_file(output, backup.path) and (is_link(output) or is_link(backup.path)) {
    fail unfit(backup, "is the same file as the archive")
  }
}

// Calls `f` with the folder of the file that `path` leads to, which needn't exist. A folder that
// can't be locked is used without, and if it can't be used at all, a later step names the file.
fn with_folder_to_lock<T: Owned>(path: Path, f: fn(io.Folder) -> T fails io.Error) -> T? {
  file_details.with_parent(
    file_details.resolve_link(path),
    (folder, _) => f(folder),
  ) catch io.Error {
    reason: :missing | :not_folder | :invalid | :denied | :read_only | :unsupported,
    ..,
  } {
    return none
  }
}

// Waits for any other `pack --backup` that could replace one of these files between our look and
// our save. A save makes a new file, so it's their folders that are locked. Every run takes those
// in the same order, and each just once, whatever it's called, or it could wait forever.
fn take_turn(files: [Path]) -> List<io.Lock> {
  var by_folder = Map<(Int, Int), Path>()
  for file in files {
    folder = with_folder_to_lock(file, it => file_details.metadata_of(it)) else continue
    by_folder[(folder.device, folder.inode)] = file
  }

  by_folder.entry_list()
    .sorted_by(it => it.key)
    .filter_map(it => with_folder_to_lock(it.value, folder => folder.lock()))
}

// A file as it was before a save.
data Seen { file: Output, stat: io.Stat? }

fn look_at(file: Output) -> Seen { Seen { file, stat: io.stat(file.path) } }

fn Seen.may_be_replaced(self) -> Bool {
  now = io.stat(@file.path) catch _ { return true }
  now != @stat and now?.kind == :file
}

fn holds_sound_archive(path: Path) -> Bool {
  claim every contents: List<u8> {
    if succeeds and io.holds(path.display(), contents) { result != container.is_refused(contents) }
  }

  bytes = io.open(path).read_all()
  _ = container.open(bytes) catch _ { return false }
  true
}

fn check_keeps_sound_backup(output: Output, backup: Seen) {
  // An empty file isn't opened, since it may be replaced even if it can't be read.
  has_backup = backup.stat is some(stat) and stat.size != 0
  if has_backup and not holds_sound_archive(output.path) and holds_sound_archive(backup.file.path) {
    problem = "{output.name} is damaged, but its backup {backup.file.name} is sound"
    advice = "pack without --backup to keep that backup, or give --force to replace it"
    fail CannotWrite { message: system.unquoted_line("kickpack: {problem}; {advice}") }
  }
}

// Saves `bytes` in `output`, and what that held in `backup`. Both are written in full before either
// replaces anything, so that's when a lack of room or of rights shows.
fn save_archive(output: Path, bytes: [u8], backup: Path?) {
  claim before io.save(path, saved) { path == output and saved == bytes and backup is none }
  claim before file_changes.save_by_writer(path, _, _) { path == output }
  claim before Writer.add(_, added) { added == bytes and Writer.add never called }
  claim before Writer.sync(_) { Writer.add returned _ }
  claim before io.copy_file(from, to) {
    from == output
      and to == backup
      and Writer.sync returned _
      and not file_changes.save_by_writer returned _
  }

  claim if succeeds { io.save returned _ or file_changes.save_by_writer returned _ }

  kept = backup else return io.save(output, bytes)
  file_changes.save_by_writer(output, draft => {
    // The draft replaces `output` only if this succeeds.
    claim if succeeds { Writer.add returned _ and io.copy_file returned _ }

    draft.add(bytes)
    draft.sync()
    io.copy_file(output, kept)
  })
}

fn save_entry(
  input: cli.File,
  output: cli.File,
  entry: Entry,
  forcing: ForceFlag,
  backing_up: BackupFlag,
) {
  claim before save_archive(path, bytes, _) { path == output.path() and bytes == entry.archive }
  claim save_archive.calls.size <= 1
  claim if succeeds { save_archive returned _ }

  // It fails only for trouble with a file, or to keep one that `--force` would replace.
  claim if fails {
    save_archive failed _
      or (backing_up.backup
        and (take_turn failed _
          or would_lose failed _
          or check_backup_fit failed _
          or look_at failed _))
      or (not forcing.force and (check_wipes_nothing failed _ or check_replaces_archive failed _))
      or (backing_up.backup and not forcing.force and check_keeps_sound_backup failed _)
  }

  // Unless it's forced to, `pack` replaces nothing but an archive.
  claim before save_archive(_, _, _) { forcing.force or loses_only_an_archive(Output(output)) }

  // Nor does a source of no bytes change what a file holds.
  claim before save_archive(_, bytes, _) {
    forcing.force or not entry.source.is_empty() or loses_nothing(output, bytes)
  }

  // With `--backup`, a file is saved over only with a copy, unless that loses nothing.
  claim before save_archive(_, bytes, backup) {
    not backing_up.backup or backup is not none or loses_nothing(output, bytes)
  }

  // Only `--backup` copies anything, and never onto the input.
  claim before save_archive(_, _, backup) {
    if backup is some(to) {
      backing_up.backup
        and to == backup_of(output).path
        and io.is_same_file(input.path(), to) returned false
    }
  }

  // The copy isn't lost in a device, or to the save that follows it.
  claim before save_archive(from, _, backup) {
    if backup is some(to) {
      (any io.stat(path) returned found {
        path == to and if found is some(stat) { stat.kind == :file }
      }) and (io.is_same_file(from, to) returned false or (was_no_link(from) and was_no_link(to)))
    }
  }

  // The earlier backup is never lost to an empty file, or to a copy of the new entry.
  claim before save_archive(from, bytes, backup) {
    backup is none or every contents: List<u8> {
      if io.holds(from.display(), contents) { not contents.is_empty() and contents != bytes }
    }
  }

  // Unless it's forced to, a backup replaces nothing but an archive either.
  claim before save_archive(_, _, backup) {
    backup is none or forcing.force or loses_only_an_archive(backup_of(output))
  }

  // Nor does a damaged archive replace a sound one.
  claim before save_archive(from, _, backup) {
    if backup is some(to) and not forcing.force {
      (any io.stat(path) returned found { path == to and holds_nothing(found) })
        or spoils_nothing(from, to)
    }
  }

  // Only `--backup` takes a lock.
  claim before io.Folder.lock(_) { backing_up.backup }

  backup = backup_of(output)
  _turn = if backing_up.backup { take_turn([output.path(), backup.path]) } else { [] }
  if not forcing.force and entry.source.is_empty() {
    check_wipes_nothing(Output(output), entry.archive)
  }

  needs_backup = backing_up.backup and would_lose(Output(output), entry.archive)
  if needs_backup { check_backup_fit(input.path(), output.path(), backup) }
  seen_output = if backing_up.backup { look_at(Output(output)) } else { none }
  seen_backup = if needs_backup { look_at(backup) } else { none }
  if not forcing.force {
    check_replaces_archive(Output(output))
    if seen_backup is some(earlier) {
      check_replaces_archive(backup)
      check_keeps_sound_backup(Output(output), earlier)
    }
  }

  copy_to = if needs_backup { backup.path } else { none }
  save_archive(output.path(), entry.archive, copy_to) catch error {
    names = [seen_output, seen_backup].filter_map(it => {
      if it is some(seen) and seen.may_be_replaced() { copy seen.file.name } else { none }
    })

    if names.is_empty() { fail error }
    listed = system.unquoted_line(names.join(" and "))
    fail CannotWrite { message: "kickpack: {error}; {listed} may already have been replaced" }
  }
}

fn write_source(output: cli.File?, source: [u8]) {
  claim before io.save_or_print(path, _) { path == output?.path() }
  claim if succeeds and output is none { io.printed() == source }

  io.save_or_print(output?.path(), add => add(source))
}

// Returns the report, and the way to exit once it's printed.
fn judge(entry: Entry, contest: Contest) -> (Text, Exit) {
  claim if contest.limit is some(limit) and entry.archive.size > limit {
    result.1 == :too_large
  } else {
    result.1 == :done
  }

  claim result.0.ends_with(" to spare.") == (contest.limit is not none and result.1 == :done)

  verdict = report.verdict(entry.archive.size, contest.limit)
  (report.text(entry, verdict), exit_for(verdict))
}

fn exit_for(verdict: report.Verdict) -> Exit {
  if verdict is :too_large(_) { :too_large } else { :done }
}

fn run(command: Command) -> Exit {
  // The only report that's printed is the one that goes with the exit code.
  claim before io.print_error(text) { last judge returned (judged, _) and text == judged }
  claim before io.write_stdout(bytes) {
    match command {
      :generate(_) => true
      :costs(_, _, contest, _) => any costs.Survey.text(survey, _, _, limit) returned text {
        bytes == text
          and limit == contest.limit
          and last costs.survey returned found
          and identical(survey, found)
      }
      else => last judge returned (judged, _) and bytes == "{judged}\n".bytes
    }
  }

  claim Console.print never called  // It can't say that its output was lost.
  claim judge.calls.size <= 1
  claim if succeeds {
    every judge(_, _) returned judged { result == judged.1 }
  }

  claim if succeeds and command is :costs(input, _, contest, _) {
    any costs.survey(source, _, _) returned survey {
      result.code == code_for(survey.size_now, contest) and was_read(input, source)
    }
  }

  // No command that takes an archive accepts one that's cut short.
  claim if succeeds and command is not :pack(_, _, _, _, _, _) | :costs(_, _, _, _) {
    (every io.read(_, _) returned bytes { not container.is_cut_short(bytes) })
      and every inputs.read_source_or_archive(_, _) returned bytes {
        not container.is_cut_short(bytes)
      }
  }

  match command {
    :pack(input, output, contest, forcing, backing_up, bound) => {
      check_apart(input, output)
      entry = inputs.packed(input, inputs.read_source(input, bound))
      save_entry(input, output, entry, forcing, backing_up)
      (text, exit) = judge(entry, contest)
      io.print_error(text)  // The archive may be going to standard output.
      exit
    }
    :unpack(input, output, forcing, bound) => {
      check_apart(input, output)
      entry = inputs.unpacked(input, io.read(input.path()), bound)
      if not forcing.force and output is some(file) { check_changes_nothing(file, entry.source) }
      write_source(output, entry.source)
      :done
    }
    :report(input, contest, bound) => {
      bytes = inputs.read_source_or_archive(input, bound)
      entry = if container.could_be_archive(bytes) {
        inputs.unpacked(input, bytes, bound)
      } else {
        inputs.packed(input, bytes)
      }

      (text, exit) = judge(entry, contest)
      io.write_stdout("{text}\n")
      exit
    }
    :costs(input, listing, contest, bound) => {
      source = inputs.read_source(input, bound)
      survey = inputs.surveyed(input, source, listing)
      io.write_stdout(survey.text(system.raw_name_bytes(input.text()), source, contest.limit))
      exit_for(report.verdict(survey.size_now, contest.limit))
    }
    :generate(options) => {
      io.write_stdout(generator.team(options.seed, options.size))
      :done
    }
  }
}

fn main() -> u8 {
  // A command exits with 0 or 3 only once it has done its job. The archive's size decides which.
  claim result is 1 | 2
    or cli.read<Command> failed _
    or any cli.read<Command>(_, _, _, _, _) returned command {
      match command {
        :pack(_, _, contest, _, _, _) => any save_entry(_, _, entry, _, _) returned _ {
          result == code_for(entry.archive.size, contest)
        }
        :unpack(_, _, _, _) => result == 0 and write_source returned _
        :report(input, contest, _) => any judge(entry, _) returned _ {
          result == code_for(entry.archive.size, contest)
            and io.write_stdout returned _
            and (was_read(input, entry.archive) or is_archive_of(input, entry.archive))
        }
        :costs(input, _, contest, _) => any costs.survey(source, _, _) returned survey {
          result == code_for(survey.size_now, contest)
            and io.write_stdout returned _
            and was_read(input, source)
        }
        :generate(_) => result == 0 and io.write_stdout returned _
      }
    }

  // It exits with 1 just if its input is refused.
  claim cli.read<Command> failed _ or (result == 1) == has_refused_input()

  // It exits with 2 only for a wrong command line, for trouble with a file, or to keep an output.
  claim result != 2
    or cli.read<Command> failed _
    or io.is_same_file returned true
    or has_io_failed()
    or save_entry failed _
    or has_kept_output()

  command = cli.read<Command>("kickpack") catch e { return cli.report(e) }
  exit = run(command) catch failure {
    return match failure {
      Refusal(refusal) => io.report(Exit.refused.code, system.unquoted_line(refusal.message))
      CannotWrite(trouble) => io.report(Exit.cannot_run.code, trouble.message)
      io.Error(error) => io.report(Exit.cannot_run.code, "kickpack: {error}")
    }
  }

  exit.code
}
