// These tests run the real main on a simulated machine.
import crc
import file_details
import server/scenarios { CommandResult, read_file, read_file_bytes, run_command, write_file }

pub const team =
  "team \"Rovers\";\n\n// Chase it.\non tick() \{\n  move_to(ball.position, 1.0);\n}\n"

pub const rovers = "team \"Rovers\";\non tick() \{ shoot(their_goal.center, 1.0); }\n"

pub fn with_tool(scene: fn()) {
  files = [("team.kick", team), ("bad.kick", "let a = 1;\nlet b = (a;\n"), ("old", "old")]
  scenarios.run(main, autostart: false, files: files.map(x => (x.0, x.1.bytes)), scene)
}

test "a source is packed, and unpacked to a file or to standard output" with scenarios {
  with_tool(() => {
    expect run_command("pack team.kick entry").exit_code == 0
    expect run_command("unpack entry") == CommandResult { stdout: team }
    expect run_command("unpack entry new") == CommandResult {}
    expect run_command("unpack entry old --force") == CommandResult {}
    expect read_file("new") == team and read_file("old") == team
  })
}

fn all_files() -> List<(Text, List<u8>?)> {
  io.list_names(".").map(name => (copy name, read_file_bytes(name)))
}

// Runs commands one after another. Each comes with its exit code, all that it prints, and a part of
// its message. One that exits with 1 or 2 has to leave every file as it was.
pub fn check_session(steps: [(Str, u8, Str, Str)]) {
  for (command, exit_code, stdout, error) in steps {
    before = all_files()
    outcome = run_command(command)
    expect outcome.exit_code == exit_code and outcome.stdout == stdout
    expect outcome.stderr.contains(error)
    if exit_code is 1 | 2 { expect all_files() == before }
  }
}

test "each command in turn, on a source with a byte-order mark and mixed line ends" with scenarios {
  source = "\u{feff}// Grün-Weiß, cup entry.\r\nconst ball = 2.50;\r\n\r\nfn aim(ball) \{\r\n"
    + "\tlet aim = ball + wind; /* undeclared */ \n\tsay(\"a \\\"b\\\" // c\", aim);\r\n}"
  reported = """
    part       source  packed   share  bits/byte
    syntax         23       4    5.6%       1.39
    names          28       9   12.7%       2.57
    literals       18      13   18.3%       5.78
    comments       42      26   36.6%       4.95
    spacing        29      10   14.1%       2.76
    container       0       9   12.7%          -
    total         140      71  100.0%       4.06

    Coding by byte frequencies would take 88 bytes.
    The entry doesn't fit: it's 7 bytes over the limit.

    """
  generated = """
    team "United 11";

    // clock.tick is only a guess at a restart.
    // Keep the safe slot open.
    let near_speed = 0.2;

    """
  with_tool(() => {
    write_file("w.kick", source)
    write_file("a.kick", "let a = 1;\n")
    write_file("e.bak", "// My draft.\nlet b = 2;\n")
    write_file("bad.kick", "team \"Rovers\";\n\t/* Flügel */ let a = 12m;\n")
    check_session([
      ("pack w.kick e.kpk", 0, "", ""),
      ("pack a.kick e.kpk --backup", 2, "", "e.bak"),
      ("pack e.bak e.kpk --backup --force", 2, "", "input"),
      ("unpack e.kpk", 0, source[..], ""),
      ("report e.kpk --limit 64", 3, reported, ""),
      ("unpack a.kick", 1, "", "isn't"),
      ("report bad.kick", 1, "", "bad.kick:2:23:"),
      ("generate --seed 7 --size 100", 0, generated, ""),
    ])
  })
}

test "a command that can't run exits with 2" with scenarios {
  with_tool(() => {
    expect run_command("pack missing out")
      == CommandResult { exit_code: 2, stderr: "kickpack: \"missing\": no such file or folder\n" }
    onto_input = each("pack team.kick ./team.kick", "unpack team.kick team.kick")
    expect run_command(onto_input + each("", " --force"))
      == CommandResult { exit_code: 2, stderr: "kickpack: the output would replace the input\n" }
    expect read_file("team.kick") == team
    expect run_command("pack team.kick").exit_code == 2
  })
}

test "generate prints the team for a seed" with scenarios {
  with_tool(() => {
    expect run_command("generate --seed 7 --size 500")
      == CommandResult { stdout: generator.team(7, 500) }
  })
}

test "an entry fits up to the limit exactly, and one that's over is still written" with scenarios {
  with_tool(() => {
    over = run_command("pack team.kick entry --limit 0")
    size = (read_file_bytes("entry") else panic("it was just packed")).size
    expect over.exit_code == 3 and over.stderr.ends_with("it's {size} bytes over the limit.\n")

    expect over.stdout == ""

    exact = run_command("report team.kick --limit {size}")
    expect exact.exit_code == 0 and exact.stdout.ends_with("fits, with 0 bytes to spare.\n")
    expect run_command("report entry --limit {size}") == exact

    short = run_command("report entry --limit {size - 1}")
    expect short.exit_code == 3 and short.stdout.ends_with("it's 1 byte over the limit.\n")
    expect run_command("report entry --limit -1").exit_code == 2
  })
}

// What ARCHIVE and its backup hold before a pack. They're sound, and `pack` never decodes them.
pub const previous: List<u8> = container.seal("previous")
pub const earlier: List<u8> = container.seal("earlier")

// These only begin as an archive does.
pub const damaged_entry: List<u8> = [0xfb, 1]
pub const damaged_backup: List<u8> = [0xfb, 2]

test "--backup goes back one step, though I pack twice or pack a bad source" with scenarios {
  over = "// Quentin wants a zigzag before every shot.\n{rovers}"
  with_tool(() => {
    write_file("a.kick", rovers)
    write_file("b.kick", over)
    write_file("bad.kick", "let a = ;\n")
    check_session([
      ("pack a.kick e.kpk --backup --limit 25", 0, "", ""),
      ("unpack e.bak", 2, "", "e.bak"),
      ("pack b.kick e.kpk --backup --limit 25", 3, "", ""),
      ("pack b.kick e.kpk --backup", 0, "", ""),
      ("pack bad.kick e.kpk --backup", 1, "", "bad.kick:1:9:"),
      ("unpack e.bak", 0, rovers, ""),
      ("pack a.kick e.kpk --backup", 0, "", ""),
      ("unpack e.bak", 0, over[..], ""),
    ])
  })
}

test "the backup has .bak in place of a final .kpk, or added" with scenarios {
  with_tool(() => {
    io.make_folders("out.kpk")
    for (name, backup) in [
      ("out.kpk/entry.kpk", "out.kpk/entry.bak"),
      ("out.kpk/e", "out.kpk/e.bak"),
      ("out.kpk/.kpk", "out.kpk/.bak"),
      (".kpk", ".bak"),
      ("entry", "entry.bak"),
      ("e.kpk.kpk", "e.kpk.bak"),
      ("e.kpk2", "e.kpk2.bak"),
      ("e.KPK", "e.KPK.bak"),
      ("e.bak", "e.bak.bak"),
    ] {
      write_file(name, previous)
      expect run_command("pack team.kick {name} --backup").exit_code == 0
      expect read_file_bytes(backup) == previous
    }
  })
}

pub fn set_file(name: Str, contents: List<u8>?) {
  if contents is some(bytes) { write_file(name, bytes) } else { io.remove("./{name}") }
}

test "pack keeps to the rules for backups, whatever the two files hold" with scenarios {
  set_time_limit(120s)
  entry = archive.pack(team).archive
  notes = copy "notes".bytes
  outputs: List<List<u8>?> = [
    none,
    [],
    entry,
    entry + [0],
    copy entry[..9],
    damaged_entry,
    previous,
    notes,
  ]
  backups: List<List<u8>?> = [none, [], damaged_backup, notes]
  options = each("", "--force", "--backup", "--backup --force")
  with_tool(() => {
    reported = run_command("report team.kick").stdout
    for output in outputs {
      for backup in backups {
        set_file("e.kpk", output)
        set_file("e.bak", backup)
        outcome = run_command("pack team.kick e.kpk {options}")
        files = (read_file_bytes("e.kpk"), read_file_bytes("e.bak"))

        is_due = options.contains("--backup") and output is some([_, ..]) and output != entry
        if not options.contains("--force") and (output == notes or (is_due and backup == notes)) {
          kept = if output == notes { "e.kpk" } else { "e.bak" }
          message = "kickpack: {kept} isn't an archive; give --force to replace it\n"
          expect outcome == CommandResult { exit_code: 2, stderr: message }
          expect files == (output, backup)
        } else {
          expect outcome == CommandResult { stderr: reported }
          expect files.0 == entry and files.1 == if is_due { output } else { backup }
        }
      }
    }
  })
}

// Checks that e.kpk, which holds `previous`, isn't packed over with or without `--force`.
fn check_no_backup(input: Str, message: Str) {
  for options in ["--backup", "--backup --force"] {
    expect run_command("pack {input} e.kpk {options}")
      == CommandResult { exit_code: 2, stderr: "kickpack: {message}\n" }
  }

  expect read_file_bytes("e.kpk") == previous
}

test "an archive that can't be read, or a backup that can't be written, is named" with scenarios {
  (name, mode) = each(("e.kpk", 0o200), ("e.bak", 0o400))
  with_tool(() => {
    write_file("e.kpk", previous)
    write_file("e.bak", earlier)
    file_details.chmod("./{name}", mode)
    check_no_backup("team.kick", "\"{name}\": access is denied")
    expect read_file_bytes("e.bak") == earlier
  })
}

test "a backup never replaces the source" with scenarios {
  with_tool(() => {
    write_file("e.bak", team)
    expect run_command("pack e.bak e.kpk --backup").exit_code == 0  // There's nothing to keep yet.
    write_file("e.kpk", previous)
    check_no_backup("./e.bak", "the backup e.bak would replace the input")
    expect read_file("e.bak") == team
  })
}

test "a backup that's a folder is refused" with scenarios {
  with_tool(() => {
    write_file("e.kpk", previous)
    io.make_folders("e.bak")
    check_no_backup("team.kick", "the backup e.bak isn't an ordinary file")
  })
}

const damage_refusal = CommandResult {
  exit_code: 2,
  stderr: "kickpack: e.kpk is damaged, but its backup e.bak is sound; pack without --backup to keep that backup, or give --force to replace it\n",
}

test "a damaged entry doesn't replace my only sound copy" with scenarios {
  sound = archive.pack(rovers).archive
  with_tool(() => {
    write_file("e.kpk", sound[..5])
    write_file("e.bak", sound)
    expect run_command("pack team.kick e.kpk --backup") == damage_refusal
    expect read_file_bytes("e.kpk") == sound[..5] and read_file_bytes("e.bak") == sound

    expect run_command("pack team.kick e.kpk").exit_code == 0
    expect run_command("unpack e.bak") == CommandResult { stdout: rovers }
  })
}

// Returns the same contents marked as this version, with a good checksum.
fn as_version(version: u8, sealed: [u8]) -> List<u8> {
  var bytes = copy sealed[..sealed.size - 4]
  bytes[1] = version
  bytes.put_le32(crc.crc32(0, bytes))
  bytes
}

test "a backup is refused just if a damaged archive would replace a sound one" with scenarios {
  set_time_limit(120s)

  // Only the header, the length and the checksum count, so these needn't decode or be in bounds.
  whole = archive.pack(rovers).archive
  sound: List<List<u8>> = [whole, as_version(1, whole), container.seal("?")]
  flipped = whole[..6] + [~whole[6]] + whole[7..]
  damaged: List<List<u8>> = [copy whole[..5], whole + [0], flipped, as_version(3, whole)]
  output = each(sound + damaged)
  force = each("", "--force")
  with_tool(() => {
    write_file("a.kick", "let a = 1;")
    for backup in sound + damaged + [List<u8>()] {
      write_file("e.kpk", output)
      write_file("e.bak", backup)
      outcome = run_command("pack a.kick e.kpk --backup --max-source 10 {force}")
      if force == "" and damaged.has(output) and sound.has(backup) {
        expect outcome == damage_refusal
        expect read_file_bytes("e.kpk") == output and read_file_bytes("e.bak") == backup
      } else {
        expect outcome.exit_code == 0 and read_file_bytes("e.bak") == output
      }
    }
  })
}

test "the other refusals come before the one for a damaged entry" with scenarios {
  sound = archive.pack(rovers).archive
  with_tool(() => {
    write_file("e.kpk", "notes")
    write_file("e.bak", sound)
    expect run_command("pack team.kick e.kpk --backup").stderr.contains("e.kpk isn't an archive")

    write_file("e.kpk", sound[..5])
    expect run_command("pack bad.kick e.kpk --backup").exit_code == 1
    file_details.chmod("e.bak", 0o200)
    expect run_command("pack team.kick e.kpk --backup").stderr.contains("can't be checked")

    // An empty backup has nothing to lose, even if it can't be read.
    io.save("e.bak", [])
    expect run_command("pack team.kick e.kpk --backup").exit_code == 0
  })
}

test "of several reasons to refuse a backup, pack gives the first in a fixed order" with scenarios {
  with_tool(() => {
    write_file("empty.kick", "")
    write_file("e.kpk", "notes")
    file_details.chmod("e.kpk", 0o200)
    io.make_folders("e.bak")
    expect run_command("pack empty.kick e.kpk --backup").stderr.contains("the source is empty")

    // Each step mends what the last one was refused for.
    command = "pack team.kick e.kpk --backup"
    expect run_command(command).stderr == "kickpack: \"e.kpk\": access is denied\n"
    file_details.chmod("e.kpk", 0o600)
    expect run_command(command).stderr.contains("e.bak isn't an ordinary file")
    io.remove("e.bak")
    write_file("e.bak", "notes")
    expect run_command(command).stderr.contains("e.kpk isn't an archive")
    write_file("e.kpk", damaged_entry)
    expect run_command(command).stderr.contains("e.bak isn't an archive")
    write_file("e.bak", earlier)
    file_details.chmod("e.bak", 0o400)
    expect run_command(command) == damage_refusal
    write_file("e.kpk", previous)
    expect run_command(command).stderr == "kickpack: \"e.bak\": access is denied\n"
  })
}
