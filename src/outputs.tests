// Tests of what `pack` and `unpack` replace, with and without `--force`.
import file_details
import server/scenarios {
  CommandResult, check_all_or_nothing, read_file, read_file_bytes, run_command, write_file,
}
import ./archive
import ./main { check_session, earlier, previous, rovers, set_file, team, with_tool }

const empty_source_refusal = CommandResult {
  exit_code: 2,
  stderr: "kickpack: the source is empty, but e.kpk isn't; give --force to replace it\n",
}

// Runs a command on an output that holds `before`, with and without `--force`.
fn check_replacing(command: Str, before: [u8], after: [u8], refusal: Str?) {
  write_file("out", before)
  outcome = run_command("{command} out")
  if refusal is some(reason) {
    message = "kickpack: out {reason}; give --force to replace it\n"
    expect outcome == CommandResult { exit_code: 2, stderr: message }
    expect read_file_bytes("out") == before
    expect run_command("{command} out --force").exit_code == 0
  } else {
    expect outcome.exit_code == 0
  }

  expect read_file_bytes("out") == after
}

test "a slip on the command line destroys nothing" with scenarios {
  with_tool(() => {
    write_file("edited.kick", "{team}// A whole evening's work.\n")
    write_file("entry", archive.pack(team).archive)
    write_file("second", archive.pack("").archive)
    for (command, output) in [
      ("pack team.kick", "edited.kick"),
      ("unpack entry", "second"),
      ("unpack entry", "edited.kick"),
    ] {
      before = read_file_bytes(output)
      expect run_command("{command} {output}").exit_code == 2
      expect read_file_bytes(output) == before
    }
  })
}

test "an evening of slips, one after another" with scenarios {
  work = "// A whole evening's work.\nlet kicks = 0;\n"
  with_tool(() => {
    write_file("a.kick", rovers)
    write_file("b.kick", work)
    write_file("bad.kick", "let a = ;\n")
    write_file("notes.txt", "Bring the boots.\n")
    check_session([
      ("pack a.kick b.kick", 2, "", "--force"),
      ("pack b.kick e.kpk --max-source 42", 0, "", ""),
      ("unpack e.kpk a.kick", 2, "", "--force"),
      ("report e.kpk --max-source 41", 1, "", "--max-source"),
      ("unpack e.kpk --max-source 42", 0, work, ""),
      ("pack a.kick b.kick --force", 0, "", ""),
      ("pack a.kick a.kick --force", 2, "", "input"),
      ("pack bad.kick notes.txt", 1, "", "bad.kick:1:9:"),
    ])

    expect read_file_bytes("b.kick") == archive.pack(rovers).archive
  })
}

test "pack replaces only an empty file or an archive, sound or not, unless it's forced"
    with scenarios {
  entry = archive.pack(team).archive
  with_tool(() => {
    for before in [[], [0xfb], entry + [0], archive.pack("").archive] {
      check_replacing("pack team.kick", before, entry, none)
    }

    for before in [copy team.bytes, [0], [0xfa], ['\n'] + entry] {
      check_replacing("pack team.kick", before, entry, "isn't an archive")
    }
  })
}

test "unpack replaces only an empty file or the same source, unless it's forced" with scenarios {
  source = each(team, "")
  entry = archive.pack(source).archive
  with_tool(() => {
    write_file("entry", entry)
    for before in ["", source] { check_replacing("unpack entry", before, source, none) }
    for before in [source + "\n", team[..team.size - 1], team.replace("1.0", "0.9")] {
      check_replacing("unpack entry", before, source, "differs from the source in the archive")
    }
  })
}

test "an output that can't be read is kept, unless it's empty or the command is forced"
    with scenarios {
  entry = archive.pack(team).archive
  (command, contents) = each(("pack team.kick", entry), ("unpack entry", copy team.bytes))
  with_tool(() => {
    write_file("entry", entry)
    write_file("out", contents)
    write_file("empty", [])
    for path in ["out", "empty"] { file_details.chmod("./{path}", 0o200) }
    expect run_command("{command} out") == CommandResult {
      exit_code: 2,
      stderr: "kickpack: out: access is denied, so it can't be checked; give --force to replace it\n",
    }

    expect run_command("{command} out --force").exit_code == 0
    expect run_command("{command} empty").exit_code == 0
  })
}

test "an empty source wipes my entry only if it's forced to" with scenarios {
  with_tool(() => {
    write_file("a.kick", rovers)
    write_file("empty.kick", "")
    expect run_command("pack a.kick e.kpk").exit_code == 0
    expect run_command("pack empty.kick e.kpk --limit 512") == empty_source_refusal
    expect run_command("pack empty.kick e.kpk --backup") == empty_source_refusal
    expect run_command("unpack e.kpk").stdout == rovers and read_file("e.bak") is none

    expect run_command("pack empty.kick e.kpk --backup --force").exit_code == 0
    expect run_command("pack empty.kick e.kpk --backup").exit_code == 0
    expect run_command("unpack e.bak") == CommandResult { stdout: rovers }
  })
}

test "an empty source packs just where it changes nothing, unless it's forced" with scenarios {
  set_time_limit(120s)
  nothing = archive.pack("").archive
  harmless: List<List<u8>?> = [none, [], nothing]
  at_risk: List<List<u8>?> = [archive.pack(team).archive, nothing + [0], [0xfb], copy team.bytes]
  options = each("", "--force", "--backup", "--backup --force")
  with_tool(() => {
    write_file("empty.kick", "")
    for output in harmless + at_risk {
      set_file("e.kpk", output)
      write_file("e.bak", earlier)
      outcome = run_command("pack empty.kick e.kpk {options}")
      if harmless.has(output) or options.contains("--force") {
        expect outcome.exit_code == 0 and read_file_bytes("e.kpk") == nothing
      } else {
        expect outcome == empty_source_refusal
        expect read_file_bytes("e.kpk") == output and read_file_bytes("e.bak") == earlier
      }
    }
  })
}

test "an empty source is named as the trouble even if the output can't be read" with scenarios {
  with_tool(() => {
    write_file("empty.kick", "")
    write_file("e.kpk", previous)
    file_details.chmod("e.kpk", 0o200)
    reason = "the source is empty, and e.kpk: access is denied, so it can't be checked"
    expect run_command("pack empty.kick e.kpk " + each("", "--backup"))
      == CommandResult { exit_code: 2, stderr: "kickpack: {reason}; give --force to replace it\n" }
  })
}

test "whatever fails, the output is the old file or the new one" with scenarios {
  set_time_limit(120s)
  with_tool(() => {
    write_file("entry", archive.pack("").archive)
    check_all_or_nothing("pack team.kick entry")
  })
}

test "whatever fails, an unpacked file is the old one or the new one" with scenarios {
  set_time_limit(120s)
  with_tool(() => {
    write_file("entry", archive.pack(team).archive)
    check_all_or_nothing("unpack entry old --force")
  })
}
