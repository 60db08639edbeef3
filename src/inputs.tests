// Tests of the sources and archives that the commands refuse.
import server/scenarios { CommandResult, read_file, read_file_bytes, run_command, write_file }
import ./main { team, with_tool }

fn refused_as_over(name: Str, bound: Str) -> CommandResult {
  CommandResult {
    exit_code: 1,
    stderr: "{name}: the source is larger than {bound} bytes; raise --max-source to allow it\n",
  }
}

test "source that won't parse is turned away with its place, and nothing is written"
    with scenarios {
  with_tool(() => {
    expect run_command("pack bad.kick old")
      == CommandResult { exit_code: 1, stderr: "bad.kick:2:11: expected `)`, but found `;`\n" }
    expect read_file("old") == "old"
  })
}

test "a damaged archive is refused, and nothing is written" with scenarios {
  with_tool(() => {
    _ = run_command("pack team.kick entry")
    var bytes = read_file_bytes("entry") else panic("it was just packed")
    write_file("cut", bytes[..bytes.size - 1])
    bytes[6] ^= 1
    write_file("flipped", bytes)
    for (name, reason) in [
      ("cut", "this archive is truncated: it's shorter than its header says"),
      ("flipped", "this archive is damaged: its checksum is wrong"),
      ("team.kick", "this isn't a Kick archive"),
    ] {
      expect run_command("unpack {name} old")
        == CommandResult { exit_code: 1, stderr: "{name}: {reason}\n" }
    }

    expect read_file("old") == "old"
  })
}

test "an archive that's cut down to nothing isn't said to fit" with scenarios {
  with_tool(() => {
    write_file("entry", [])
    expect run_command("report entry --limit 1024") == CommandResult {
      exit_code: 1,
      stderr: "entry: this archive is truncated: it's shorter than its header says\n",
    }

    // `pack` is only ever given a source.
    expect run_command("pack entry empty").exit_code == 0
    expect run_command("unpack empty") == CommandResult {}
  })
}

// `report` goes by the first byte to tell an archive from a source, so each of those is tried.
test "both commands that take an archive refuse every cut and a change to any byte" with scenarios {
  set_time_limit(120s)
  whole = archive.pack(team).archive
  var damaged = List<List<u8>>()
  for at in 0..whole.size {
    damaged.push(copy whole[..at])
    for change in 1..=if at == 0 { 255 } else { 3 } {
      damaged.push(whole[..at] + [whole[at] ^ u8(change)] + whole[at + 1..])
    }
  }

  with_tool(
    () => for bytes in damaged {
      write_file("entry", bytes)
      for command in ["unpack entry", "report entry --limit 1024"] {
        refusal = run_command(command)
        expect refusal.exit_code == 1 and refusal.stdout == ""
      }
    }
  )
}

test "each command takes a source of --max-source bytes, and no more" with scenarios {
  source = each(team, "   ")  // The second is smaller than its archive.
  with_tool(() => {
    write_file("source", source)
    write_file("entry", archive.pack(source).archive)
    for (command, input, output) in [
      ("pack", "source", "old --force"),
      ("unpack", "entry", "old --force"),
      ("unpack", "entry", ""),
      ("report", "source", ""),
      ("report", "entry", ""),
    ] {
      write_file("old", "old")
      line = "{command} {input} {output} --max-source"
      expect run_command("{line} {source.size - 1}") == refused_as_over(input, "{source.size - 1}")
      expect read_file("old") == "old"
      expect run_command("{line} {source.size}").exit_code == 0
    }
  })
}

test "a source that's too large is refused unparsed, whatever the output holds" with scenarios {
  with_tool(() => {
    for command in ["pack bad.kick old", "pack bad.kick new", "report bad.kick"] {
      expect run_command("{command} --max-source 20") == refused_as_over("bad.kick", "20")
    }

    expect read_file("old") == "old" and read_file("new") is none
  })
}

test "costs refuses a source as pack does" with scenarios {
  with_tool(() => {
    write_file("bad.kick", "// fine\nlet a = ;\n")
    write_file("big.kick", "let a = 1;\n")
    write_file("entry", archive.pack(team).archive)
    for (input, exit_code, error) in [
      ("bad.kick", 1, "bad.kick:2:9:"),
      ("big.kick --max-source 10", 1, "--max-source"),
      ("entry", 1, "entry:1:1:"),
      ("missing", 2, "no such file"),
    ] {
      refusal = run_command("costs {input}")
      expect refusal == run_command("pack {input} new")
      expect refusal.exit_code == exit_code and refusal.stderr.contains(error)
    }

    expect run_command("costs big.kick --max-source 11").exit_code == 0
    expect run_command("costs big.kick --only players").exit_code == 2
  })
}
