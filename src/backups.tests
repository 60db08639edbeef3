// Tests of when `pack --backup` makes a backup, where it goes, and when it's refused.
import crc
import file_details
import server/scenarios { CommandResult, read_file, read_file_bytes, run_command, write_file }
import ./archive
import ./main {
  check_session, damaged_backup, damaged_entry, earlier, previous, rovers, set_file, team,
  with_tool,
}

const damage_refusal = CommandResult {
  exit_code: 2,
  stderr: "kickpack: e.kpk is damaged, but its backup e.bak is sound; pack without --backup to keep that backup, or give --force to replace it\n",
}

// Checks that e.kpk, which holds `previous`, isn't packed over with or without `--force`.
fn check_no_backup(input: Str, message: Str) {
  for options in ["--backup", "--backup --force"] {
    expect run_command("pack {input} e.kpk {options}")
      == CommandResult { exit_code: 2, stderr: "kickpack: {message}\n" }
  }

  expect read_file_bytes("e.kpk") == previous
}

// Returns the same contents marked as this version, with a good checksum.
fn as_version(version: u8, sealed: [u8]) -> List<u8> {
  var bytes = copy sealed[..sealed.size - 4]
  bytes[1] = version
  bytes.put_le32(crc.crc32(0, bytes))
  bytes
}

test "--backup goes back one step, though I pack twice or pack a bad source" with scenarios {
  over = "// Quentin wants a zigzag before every shot.\n{rovers}"
  with_tool(() => {
    write_file("a.kick", rovers)
    write_file("b.kick", over)
    write_file("bad.kick", "let a = ;\n")
    check_session([
      ("pack a.kick e.kpk --backup --limit 25", 0, "", ""),
      ("unpack e.bak", 2, "", "e.bak"),
      ("pack b.kick e.kpk --backup --limit 25", 3, "", ""),
      ("pack b.kick e.kpk --backup", 0, "", ""),
      ("pack bad.kick e.kpk --backup", 1, "", "bad.kick:1:9:"),
      ("unpack e.bak", 0, rovers, ""),
      ("pack a.kick e.kpk --backup", 0, "", ""),
      ("unpack e.bak", 0, over[..], ""),
    ])
  })
}

test "the backup has .bak in place of a final .kpk, or added" with scenarios {
  with_tool(() => {
    io.make_folders("out.kpk")
    for (name, backup) in [
      ("out.kpk/entry.kpk", "out.kpk/entry.bak"),
      ("out.kpk/e", "out.kpk/e.bak"),
      ("out.kpk/.kpk", "out.kpk/.bak"),
      (".kpk", ".bak"),
      ("entry", "entry.bak"),
      ("e.kpk.kpk", "e.kpk.bak"),
      ("e.kpk2", "e.kpk2.bak"),
      ("e.KPK", "e.KPK.bak"),
      ("e.bak", "e.bak.bak"),
    ] {
      write_file(name, previous)
      expect run_command("pack team.kick {name} --backup").exit_code == 0
      expect read_file_bytes(backup) == previous
    }
  })
}

test "pack keeps to the rules for backups, whatever the two files hold" with scenarios {
  set_time_limit(120s)
  entry = archive.pack(team).archive
  notes = copy "notes".bytes
  outputs: List<List<u8>?> = [
    none,
    [],
    entry,
    entry + [0],
    copy entry[..9],
    damaged_entry,
    previous,
    notes,
  ]
  backups: List<List<u8>?> = [none, [], damaged_backup, notes]
  options = each("", "--force", "--backup", "--backup --force")
  with_tool(() => {
    reported = run_command("report team.kick").stdout
    for output in outputs {
      for backup in backups {
        set_file("e.kpk", output)
        set_file("e.bak", backup)
        outcome = run_command("pack team.kick e.kpk {options}")
        files = (read_file_bytes("e.kpk"), read_file_bytes("e.bak"))

        is_due = options.contains("--backup") and output is some([_, ..]) and output != entry
        if not options.contains("--force") and (output == notes or (is_due and backup == notes)) {
          kept = if output == notes { "e.kpk" } else { "e.bak" }
          message = "kickpack: {kept} isn't an archive; give --force to replace it\n"
          expect outcome == CommandResult { exit_code: 2, stderr: message }
          expect files == (output, backup)
        } else {
          expect outcome == CommandResult { stderr: reported }
          expect files.0 == entry and files.1 == if is_due { output } else { backup }
        }
      }
    }
  })
}

test "an archive that can't be read, or a backup that can't be written, is named" with scenarios {
  (name, mode) = each(("e.kpk", 0o200), ("e.bak", 0o400))
  with_tool(() => {
    write_file("e.kpk", previous)
    write_file("e.bak", earlier)
    file_details.chmod("./{name}", mode)
    check_no_backup("team.kick", "\"{name}\": access is denied")
    expect read_file_bytes("e.bak") == earlier
  })
}

test "a backup never replaces the source" with scenarios {
  with_tool(() => {
    write_file("e.bak", team)
    expect run_command("pack e.bak e.kpk --backup").exit_code == 0  // There's nothing to keep yet.
    write_file("e.kpk", previous)
    check_no_backup("./e.bak", "the backup e.bak would replace the input")
    expect read_file("e.bak") == team
  })
}

test "a backup that's a folder is refused" with scenarios {
  with_tool(() => {
    write_file("e.kpk", previous)
    io.make_folders("e.bak")
    check_no_backup("team.kick", "the backup e.bak isn't an ordinary file")
  })
}

test "a damaged entry doesn't replace my only sound copy" with scenarios {
  sound = archive.pack(rovers).archive
  with_tool(() => {
    write_file("e.kpk", sound[..5])
    write_file("e.bak", sound)
    expect run_command("pack team.kick e.kpk --backup") == damage_refusal
    expect read_file_bytes("e.kpk") == sound[..5] and read_file_bytes("e.bak") == sound

    expect run_command("pack team.kick e.kpk").exit_code == 0
    expect run_command("unpack e.bak") == CommandResult { stdout: rovers }
  })
}

test "a backup is refused just if a damaged archive would replace a sound one" with scenarios {
  set_time_limit(120s)

  // Only the header, the length and the checksum count, so these needn't decode or be in bounds.
  whole = archive.pack(rovers).archive
  sound: List<List<u8>> = [whole, as_version(1, whole), container.seal("?")]
  flipped = whole[..6] + [~whole[6]] + whole[7..]
  damaged: List<List<u8>> = [copy whole[..5], whole + [0], flipped, as_version(3, whole)]
  output = each(sound + damaged)
  force = each("", "--force")
  with_tool(() => {
    write_file("a.kick", "let a = 1;")
    for backup in sound + damaged + [List<u8>()] {
      write_file("e.kpk", output)
      write_file("e.bak", backup)
      outcome = run_command("pack a.kick e.kpk --backup --max-source 10 {force}")
      if force == "" and damaged.has(output) and sound.has(backup) {
        expect outcome == damage_refusal
        expect read_file_bytes("e.kpk") == output and read_file_bytes("e.bak") == backup
      } else {
        expect outcome.exit_code == 0 and read_file_bytes("e.bak") == output
      }
    }
  })
}

test "the other refusals come before the one for a damaged entry" with scenarios {
  sound = archive.pack(rovers).archive
  with_tool(() => {
    write_file("e.kpk", "notes")
    write_file("e.bak", sound)
    expect run_command("pack team.kick e.kpk --backup").stderr.contains("e.kpk isn't an archive")

    write_file("e.kpk", sound[..5])
    expect run_command("pack bad.kick e.kpk --backup").exit_code == 1
    file_details.chmod("e.bak", 0o200)
    expect run_command("pack team.kick e.kpk --backup").stderr.contains("can't be checked")

    // An empty backup has nothing to lose, even if it can't be read.
    io.save("e.bak", [])
    expect run_command("pack team.kick e.kpk --backup").exit_code == 0
  })
}

test "of several reasons to refuse a backup, pack gives the first in a fixed order" with scenarios {
  with_tool(() => {
    write_file("empty.kick", "")
    write_file("e.kpk", "notes")
    file_details.chmod("e.kpk", 0o200)
    io.make_folders("e.bak")
    expect run_command("pack empty.kick e.kpk --backup").stderr.contains("the source is empty")

    // Each step mends what the last one was refused for.
    command = "pack team.kick e.kpk --backup"
    expect run_command(command).stderr == "kickpack: \"e.kpk\": access is denied\n"
    file_details.chmod("e.kpk", 0o600)
    expect run_command(command).stderr.contains("e.bak isn't an ordinary file")
    io.remove("e.bak")
    write_file("e.bak", "notes")
    expect run_command(command).stderr.contains("e.kpk isn't an archive")
    write_file("e.kpk", damaged_entry)
    expect run_command(command).stderr.contains("e.bak isn't an archive")
    write_file("e.bak", earlier)
    file_details.chmod("e.bak", 0o400)
    expect run_command(command) == damage_refusal
    write_file("e.kpk", previous)
    expect run_command(command).stderr == "kickpack: \"e.bak\": access is denied\n"
  })
}
