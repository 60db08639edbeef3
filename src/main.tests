// Tests of each command's ordinary use, and the helpers for all the tests that run the real main
// on a simulated machine.
import server/scenarios { CommandResult, read_file, read_file_bytes, run_command, write_file }

pub const team =
  "team \"Rovers\";\n\n// Chase it.\non tick() \{\n  move_to(ball.position, 1.0);\n}\n"

pub const rovers = "team \"Rovers\";\non tick() \{ shoot(their_goal.center, 1.0); }\n"

// What ARCHIVE and its backup hold before a pack. They're sound, and `pack` never decodes them.
pub const previous: List<u8> = container.seal("previous")
pub const earlier: List<u8> = container.seal("earlier")

// These only begin as an archive does.
pub const damaged_entry: List<u8> = [0xfb, 1]
pub const damaged_backup: List<u8> = [0xfb, 2]

pub fn with_tool(scene: fn()) {
  files = [("team.kick", team), ("bad.kick", "let a = 1;\nlet b = (a;\n"), ("old", "old")]
  scenarios.run(main, autostart: false, files: files.map(x => (x.0, x.1.bytes)), scene)
}

pub fn set_file(name: Str, contents: List<u8>?) {
  if contents is some(bytes) { write_file(name, bytes) } else { io.remove("./{name}") }
}

fn all_files() -> List<(Text, List<u8>?)> {
  io.list_names(".").map(name => (copy name, read_file_bytes(name)))
}

// Runs commands one after another. Each comes with its exit code, all that it prints, and a part of
// its message. One that exits with 1 or 2 has to leave every file as it was.
pub fn check_session(steps: [(Str, u8, Str, Str)]) {
  for (command, exit_code, stdout, error) in steps {
    before = all_files()
    outcome = run_command(command)
    expect outcome.exit_code == exit_code and outcome.stdout == stdout
    expect outcome.stderr.contains(error)
    if exit_code is 1 | 2 { expect all_files() == before }
  }
}

test "a source is packed, and unpacked to a file or to standard output" with scenarios {
  with_tool(() => {
    expect run_command("pack team.kick entry").exit_code == 0
    expect run_command("unpack entry") == CommandResult { stdout: team }
    expect run_command("unpack entry new") == CommandResult {}
    expect run_command("unpack entry old --force") == CommandResult {}
    expect read_file("new") == team and read_file("old") == team
  })
}

test "each command in turn, on a source with a byte-order mark and mixed line ends" with scenarios {
  source = "\u{feff}// Grün-Weiß, cup entry.\r\nconst ball = 2.50;\r\n\r\nfn aim(ball) \{\r\n"
    + "\tlet aim = ball + wind; /* undeclared */ \n\tsay(\"a \\\"b\\\" // c\", aim);\r\n}"
  reported = """
    part       source  packed   share  bits/byte
    syntax         23       4    5.6%       1.39
    names          28       9   12.7%       2.57
    literals       18      13   18.3%       5.78
    comments       42      26   36.6%       4.95
    spacing        29      10   14.1%       2.76
    container       0       9   12.7%          -
    total         140      71  100.0%       4.06

    Coding by byte frequencies would take 88 bytes.
    The entry doesn't fit: it's 7 bytes over the limit.

    """
  generated = """
    team "United 11";

    // clock.tick is only a guess at a restart.
    // Keep the safe slot open.
    let near_speed = 0.2;

    """
  with_tool(() => {
    write_file("w.kick", source)
    write_file("a.kick", "let a = 1;\n")
    write_file("e.bak", "// My draft.\nlet b = 2;\n")
    write_file("bad.kick", "team \"Rovers\";\n\t/* Flügel */ let a = 12m;\n")
    check_session([
      ("pack w.kick e.kpk", 0, "", ""),
      ("pack a.kick e.kpk --backup", 2, "", "e.bak"),
      ("pack e.bak e.kpk --backup --force", 2, "", "input"),
      ("unpack e.kpk", 0, source[..], ""),
      ("report e.kpk --limit 64", 3, reported, ""),
      ("unpack a.kick", 1, "", "isn't"),
      ("report bad.kick", 1, "", "bad.kick:2:23:"),
      ("generate --seed 7 --size 100", 0, generated, ""),
    ])
  })
}

test "an entry fits up to the limit exactly, and one that's over is still written" with scenarios {
  with_tool(() => {
    over = run_command("pack team.kick entry --limit 0")
    size = (read_file_bytes("entry") else panic("it was just packed")).size
    expect over.exit_code == 3 and over.stderr.ends_with("it's {size} bytes over the limit.\n")

    expect over.stdout == ""

    exact = run_command("report team.kick --limit {size}")
    expect exact.exit_code == 0 and exact.stdout.ends_with("fits, with 0 bytes to spare.\n")
    expect run_command("report entry --limit {size}") == exact

    short = run_command("report entry --limit {size - 1}")
    expect short.exit_code == 3 and short.stdout.ends_with("it's 1 byte over the limit.\n")
    expect run_command("report entry --limit -1").exit_code == 2
  })
}

test "generate prints the team for a seed" with scenarios {
  with_tool(() => {
    expect run_command("generate --seed 7 --size 500")
      == CommandResult { stdout: generator.team(7, 500) }
  })
}

test "a command that can't run exits with 2" with scenarios {
  with_tool(() => {
    expect run_command("pack missing out")
      == CommandResult { exit_code: 2, stderr: "kickpack: \"missing\": no such file or folder\n" }
    onto_input = each("pack team.kick ./team.kick", "unpack team.kick team.kick")
    expect run_command(onto_input + each("", " --force"))
      == CommandResult { exit_code: 2, stderr: "kickpack: the output would replace the input\n" }
    expect read_file("team.kick") == team
    expect run_command("pack team.kick").exit_code == 2
  })
}
