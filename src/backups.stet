// Where `pack --backup` keeps an entry, and when it may not.
import cli
import io
import system { Setting }
import ./container
import ./outputs { CannotWrite, Output }

fn backup_name(name: Setting) -> Setting {
  if not name.ends_with(".kpk") { return "{name}.bak" }

  // `with_extension` won't do, since it finds no extension in a file that's named just `.kpk`.
  parts = name.split_settings(".kpk")
  var stem = parts[0]
  for part in parts[1..parts.size - 1] { stem = "{stem}.kpk{part}" }
  "{stem}.bak"
}

pub fn backup_of(output: Output) -> Output {
  name = backup_name(output.name)
  Output { name, path: "{name}" }
}

fn is_link(file: Output) -> Bool {
  io.stat_no_follow(file.path) is some(stat) and stat.kind == :link
}

// A backup that can't be made even with `--force`.
fn unfit(backup: Output, reason: Str) -> CannotWrite {
  CannotWrite { message: system.unquoted_line("kickpack: the backup {backup.name} {reason}") }
}

pub fn check_fit(input: cli.File, output: Output, backup: Output) {
  if io.is_same_file(input.path(), backup.path) { fail unfit(backup, "would replace the input") }
  if io.stat(backup.path) is some(stat) and stat.kind != :file {
    fail unfit(backup, "isn't an ordinary file")
  }

  // A save follows a symbolic link, but it parts two hard links.
  if io.is_same_file(output.path, backup.path) and (is_link(output) or is_link(backup)) {
    fail unfit(backup, "is the same file as the archive")
  }
}

fn holds_sound_archive(file: Output) -> Bool {
  claim every contents: List<u8> {
    if succeeds and io.holds(file.path.display(), contents) {
      result != container.is_refused(contents)
    }
  }

  bytes = io.open(file.path).read_all()
  _ = container.open(bytes) catch _ { return false }
  true
}

// Without `--force`, a backup replaces only an archive, and a sound one only with a sound one.
pub fn check_replaceable(output: Output, backup: Output) {
  // An empty file isn't opened, since it may be replaced even if it can't be read.
  has_backup = io.stat(backup.path) is some(stat) and stat.size != 0
  backup.check_loses_only_an_archive()
  if has_backup and not holds_sound_archive(output) and holds_sound_archive(backup) {
    problem = "{output.name} is damaged, but its backup {backup.name} is sound"
    advice = "pack without --backup to keep that backup, or give --force to replace it"
    fail CannotWrite { message: system.unquoted_line("kickpack: {problem}; {advice}") }
  }
}

// Whether a copy wouldn't put a damaged archive in place of a sound one.
pub spec fn spoils_nothing(from: Output, to: Output) -> Bool {
  every copied: List<u8>, replaced: List<u8> {
    if io.holds(from.path.display(), copied) and io.holds(to.path.display(), replaced) {
      container.is_refused(replaced) or not container.is_refused(copied)
    }
  }
}

pub spec fn was_no_link(file: Output) -> Bool {
  any io.stat_no_follow(path) returned found {
    path == file.path and if found is some(stat) { stat.kind != :link }
  }
}
