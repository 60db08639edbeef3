// Tests of what `pack --backup` leaves when it lacks room or rights, or the disk fails.
import file_details
import system { FakeDisk }
import server/scenarios { read_file, read_file_bytes, run_command, write_file }
import ./archive
import ./container
import ./main { damaged_backup, damaged_entry, earlier, previous, set_file, team, with_tool }

// Returns what a name leads to, through any links.
fn contents_of(name: Str) -> List<u8>? {
  io.read("./{name}") catch io.Error { reason: :missing, .. } { return none }
}

// Runs `pack --backup` on a disk that `spoil` sets up, and returns none if it succeeds. Otherwise
// it returns the files that were replaced, having checked that the message names just those.
fn replaced_by_failure(spoil: nonblocking fn(edit FakeDisk)) -> List<Text>? {
  (output, backup) = (contents_of("e.kpk"), contents_of("e.bak"))
  scenarios.main_host().edit_disk(spoil)
  outcome = run_command("pack team.kick e.kpk --backup")
  scenarios.main_host().edit_disk(disk => {
    sound = FakeDisk.new()
    (disk.free_bytes, disk.max_file_size) = (sound.free_bytes, sound.max_file_size)
    disk.failing_calls.clear()
  })

  var replaced = List<Text>()
  if contents_of("e.kpk") != output { replaced.push("e.kpk") }
  if contents_of("e.bak") != backup { replaced.push("e.bak") }
  if outcome.exit_code == 0 {
    expect replaced.has("e.kpk") and contents_of("e.bak") == (output else backup)
    return none
  }

  expect outcome.exit_code == 2
  expect if replaced.is_empty() {
    not outcome.stderr.contains("replaced")
  } else {
    outcome.stderr.ends_with("; {replaced.join(" and ")} may already have been replaced\n")
  }

  replaced
}

test "a pack with no room, or a write-protected entry, keeps my step back" with scenarios {
  backup = each<List<u8>?>(earlier, none)
  with_tool(() => {
    write_file("e.kpk", previous)
    set_file("e.bak", backup)
    if each(true, false) {
      scenarios.main_host().edit_disk(disk => { disk.max_file_size = previous.size })
    } else {
      file_details.chmod("e.kpk", 0o400)
    }

    outcome = run_command("pack team.kick e.kpk --backup")
    expect outcome.exit_code == 2 and outcome.stderr.contains("e.kpk")
    expect read_file_bytes("e.kpk") == previous and read_file_bytes("e.bak") == backup
  })
}

test "whatever room it lacks, a pack changes neither file" with scenarios {
  set_time_limit(120s)
  size = archive.pack(team).archive.size
  output = container.seal(List.filled(each(0, size), u8(0)))  // Either file may be the larger.
  backup = each<List<u8>?>(earlier, none)
  limits_each_file = each(true, false)
  needed = if limits_each_file { max(output.size, size) } else { output.size + size }
  with_tool(() => {
    write_file("e.kpk", output)
    set_file("e.bak", backup)
    for room in [0, min(output.size, size), needed - 1, needed] {
      replaced = replaced_by_failure(disk => {
        if limits_each_file { disk.max_file_size = room } else { disk.free_bytes = room }
      })

      expect if room < needed { replaced is some([]) } else { replaced is none }
    }
  })
}

test "whatever may not be written, a pack changes neither file" with scenarios {
  with_tool(() => {
    write_file("entries/e", previous)
    write_file("backups/e", earlier)
    file_details.make_symlink("entries/e", "e.kpk")
    file_details.make_symlink("backups/e", "e.bak")
    file_details.chmod(each<Path>("entries/e", "entries", "backups/e", "backups"), 0o500)
    expect replaced_by_failure(_ => {}) is some([])
  })
}

test "if the archive's folder can't be used, the archive is named" with scenarios {
  with_tool(() => {
    io.make_folders("closed")
    write_file("closed/e.kpk", previous)
    file_details.chmod("closed", 0)
    for name in ["closed/e.kpk", "missing/e.kpk", "old/e.kpk"] {
      outcome = run_command("pack team.kick {name} --backup")
      expect outcome.exit_code == 2 and outcome.stderr.contains(name)
    }

    expect read_file("missing") is none
  })
}

test "whichever call fails, pack says just which files it has replaced" with scenarios {
  set_time_limit(120s)
  (output, backup) = each<(List<u8>?, List<u8>?)>(
    (previous, earlier),
    (previous, none),
    (none, earlier),
    (damaged_entry, damaged_backup),  // Only now is the backup read whole.
  )
  with_tool(() => {
    var has_failed_late = false
    for call in 0..100 {
      set_file("e.kpk", output)
      set_file("e.bak", backup)
      replaced = replaced_by_failure(disk => { disk.failing_calls = [call] })
      if replaced is some(["e.kpk", ..]) { has_failed_late = true }
    }

    expect has_failed_late  // There were no more calls than were tried.
  })
}

test "whatever fails, the previous entry is in ARCHIVE or in the backup" with scenarios {
  set_time_limit(120s)
  (entry, old_backup) = each((previous, earlier), (damaged_entry, damaged_backup))
  with_tool(() => {
    write_file("e.kpk", entry)
    write_file("e.bak", old_backup)
    outcome = simulate(() => run_command("pack team.kick e.kpk --backup"))
    scenarios.power_loss()
    (output, backup) = (read_file_bytes("e.kpk"), read_file_bytes("e.bak"))
    expect backup == entry or (backup == old_backup and output == entry)

    // Packing again finishes the job.
    expect run_command("pack team.kick e.kpk --backup").exit_code == 0
    expect read_file_bytes("e.bak") == entry
    expect run_command("unpack e.kpk").stdout == team
    expect output == read_file_bytes("e.kpk") or (output == entry and outcome.exit_code != 0)
  })
}
