// Saves the archive that `pack` has made, with or without a backup.
import cli
import file_changes { Writer }
import io
import system
import ./archive { Entry }
import ./backups { backup_of, spoils_nothing, was_no_link }
import ./command_line { BackupFlag, ForceFlag }
import ./locking
import ./outputs {
  CannotWrite, Output, holds_other_than, loses_nothing, loses_only_an_archive, once_held_nothing,
}

pub fn save_entry(
  input: cli.File,
  output: Output,
  entry: Entry,
  forcing: ForceFlag,
  backing_up: BackupFlag,
) {
  claim before save_archive(to, bytes, _) { to.path == output.path and bytes == entry.archive }
  claim save_archive.calls.size <= 1
  claim if succeeds { save_archive returned _ }

  // It fails only for trouble with a file, or to keep one that `--force` would replace.
  claim if fails {
    save_archive failed _
      or (backing_up.backup
        and (locking.take_turn failed _
          or Output.would_lose failed _
          or backups.check_fit failed _
          or Snapshot.new failed _))
      or (not forcing.force
        and (Output.check_loses_nothing failed _ or Output.check_loses_only_an_archive failed _))
      or (backing_up.backup and not forcing.force and backups.check_replaceable failed _)
  }

  // Unless it's forced to, `pack` replaces nothing but an archive.
  claim before save_archive(_, _, _) { forcing.force or loses_only_an_archive(output) }

  // Nor does a source of no bytes change what a file holds.
  claim before save_archive(_, bytes, _) {
    forcing.force
      or not entry.source.is_empty()
      or once_held_nothing(output)
      or loses_nothing(output, bytes)
  }

  // With `--backup`, a file is saved over only with a copy, unless that loses nothing.
  claim before save_archive(_, bytes, backup) {
    not backing_up.backup
      or backup is not none
      or once_held_nothing(output)
      or loses_nothing(output, bytes)
  }

  // Only `--backup` copies anything, and never onto the input.
  claim before save_archive(_, _, backup) {
    if backup is some(to) {
      backing_up.backup
        and to.path == backup_of(output).path
        and io.is_same_file(input.path(), to.path) returned false
    }
  }

  // The copy isn't lost in a device, or to the save that follows it.
  claim before save_archive(from, _, backup) {
    if backup is some(to) {
      (any io.stat(path) returned found {
        path == to.path and if found is some(stat) { stat.kind == :file }
      })
        and (io.is_same_file(from.path, to.path) returned false
          or (was_no_link(from) and was_no_link(to)))
    }
  }

  // The earlier backup is never lost to an empty file, or to a copy of the new entry.
  claim before save_archive(from, bytes, backup) { backup is none or holds_other_than(from, bytes) }

  // Unless it's forced to, a backup replaces nothing but an archive either.
  claim before save_archive(_, _, backup) {
    backup is none or forcing.force or loses_only_an_archive(backup_of(output))
  }

  // Nor does a damaged archive replace a sound one.
  claim before save_archive(from, _, backup) {
    if backup is some(to) and not forcing.force {
      once_held_nothing(to) or spoils_nothing(from, to)
    }
  }

  // Only `--backup` takes a lock.
  claim before io.Folder.lock(_) { backing_up.backup }

  if backing_up.backup {
    save_with_backup(input, output, entry, forcing)
  } else {
    save_plainly(output, entry, forcing)
  }
}

// An empty source parses, but it's also what a pipe gives when it fails. That's the likeliest thing
// to be wrong, so either kind of save checks it first.
fn check_empty_source(output: Output, entry: Entry) {
  if entry.source.is_empty() {
    output.check_loses_nothing(entry.archive, :archive_of_empty_source)
  }
}

fn save_plainly(output: Output, entry: Entry, forcing: ForceFlag) {
  if not forcing.force {
    check_empty_source(output, entry)
    output.check_loses_only_an_archive()
  }

  save_archive(output, entry.archive, none)
}

// The user is told only of the first thing that's wrong, so the order of the checks matters:
//   1. The source is empty.
//   2. ARCHIVE can't be read, or the backup is unfit. `--force` wouldn't help with either, so they
//      come before the checks that suggest it.
//   3. ARCHIVE isn't an archive.
//   4. The earlier backup isn't an archive, or it's sound and ARCHIVE is damaged.
//   5. There's no room, or no right to write.
// The snapshot is taken before 3 and 4, so that theirs is the last look at each file.
fn save_with_backup(input: cli.File, output: Output, entry: Entry, forcing: ForceFlag) {
  backup = backup_of(output)
  _turn = locking.take_turn([output, backup])
  if not forcing.force { check_empty_source(output, entry) }

  if output.would_lose(entry.archive) {
    backups.check_fit(input, output, backup)
    snapshot = Snapshot([output, backup])
    if not forcing.force {
      output.check_loses_only_an_archive()
      backups.check_replaceable(output, backup)
    }

    save_archive(output, entry.archive, backup) catch error { fail snapshot.explain(error) }
  } else {
    // There's nothing to keep, so the earlier backup stays.
    snapshot = Snapshot([output])
    if not forcing.force { output.check_loses_only_an_archive() }
    save_archive(output, entry.archive, none) catch error { fail snapshot.explain(error) }
  }
}

// Saves `bytes` in `output`, and what that held in `backup`. Both are written in full before either
// replaces anything, so that's when a lack of room or of rights shows.
fn save_archive(output: Output, bytes: [u8], backup: Output?) {
  claim before io.save(path, saved) { path == output.path and saved == bytes and backup is none }
  claim before file_changes.save_by_writer(path, _, _) { path == output.path }
  claim before Writer.add(_, added) { added == bytes and Writer.add never called }
  claim before Writer.sync(_) { Writer.add returned _ }
  claim before io.copy_file(from, to) {
    from == output.path
      and to == backup?.path
      and Writer.sync returned _
      and not file_changes.save_by_writer returned _
  }

  claim if succeeds { io.save returned _ or file_changes.save_by_writer returned _ }

  kept = backup else return io.save(output.path, bytes)
  file_changes.save_by_writer(output.path, draft => {
    // The draft replaces `output` only if this succeeds.
    claim if succeeds { Writer.add returned _ and io.copy_file returned _ }

    draft.add(bytes)
    draft.sync()
    io.copy_file(output.path, kept.path)
  })
}

// How some files looked before a save, to tell afterwards which of them it may have replaced.
type Snapshot { stats: List<(Output, io.Stat?)> }

fn Snapshot.new(files: [Output]) -> Snapshot {
  Snapshot { stats: files.map(file => (file, io.stat(file.path))) }
}

fn may_be_replaced(file: Output, before: io.Stat?) -> Bool {
  now = io.stat(file.path) catch _ { return true }
  now != before and now?.kind == :file
}

// Words a failure to save. If it came late, that names the files that it may have replaced.
fn Snapshot.explain(self, error: io.Error) -> CannotWrite {
  var replaced = List<Text>()
  for (file, before) in @stats {
    if may_be_replaced(file, before) { replaced.push("{file.name}") }
  }

  if replaced.is_empty() { return CannotWrite { message: "kickpack: {error}" } }
  names = system.unquoted_line(replaced.join(" and "))
  CannotWrite { message: "kickpack: {error}; {names} may already have been replaced" }
}
