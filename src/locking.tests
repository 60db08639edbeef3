// Tests of several runs of `pack` at once.
import server/scenarios { run_command, write_file }
import ./container
import ./main { previous, with_tool }

// The files that hold an entry, and the symbolic links, each with where it leads.
data Layout { entries: List<Text>, links: List<(Path, Path)> }

test "two packs at once each keep what they replace" with scenarios {
  set_time_limit(120s)
  with_tool(() => {
    write_file("other.kick", "let a = 1;\n")
    if each(true, false) { write_file("e.kpk", previous) }
    scenarios.check_concurrent("pack team.kick e.kpk --backup", "pack other.kick ./e.kpk --backup")
  })
}

test "two packs at once keep all three entries, though one goes through a link" with scenarios {
  set_time_limit(120s)
  with_tool(() => {
    write_file("other.kick", "let a = 1;\n")
    write_file("e.kpk", previous)
    io.make_folders("sub")
    file_details.make_symlink("../e.kpk", "sub/e.kpk")
    scenarios.check_concurrent(
      "pack team.kick e.kpk --backup",
      "pack other.kick sub/e.kpk --backup",
    )
  })
}

test "two packs at once take turns, however links bring their files together" with scenarios {
  set_time_limit(120s)
  layout = each(
    // Both ARCHIVEs lead to a third folder, and one by two steps. At first the file may be missing.
    Layout { entries: ["c/e"], links: [("a/e.kpk", "../c/e"), ("b/e.kpk", "../a/e.kpk")] },
    Layout { entries: [], links: [("a/e.kpk", "../c/e"), ("b/e.kpk", "../a/e.kpk")] },
    // One run's backup is the other's ARCHIVE.
    Layout { entries: ["a/e.kpk", "b/e.kpk"], links: [("a/e.bak", "../b/e.kpk")] },
    // Each run needs both folders, so each could hold the one that the other is waiting for.
    Layout { entries: ["a/e", "b/e"], links: [("a/e.kpk", "../b/e"), ("b/e.kpk", "../a/e")] },
    // One folder has two names, so a run could wait for itself.
    Layout {
      entries: ["a/e"],
      links: [("a/e.kpk", "../c/a/e"), ("c/a", "../a"), ("b/e.kpk", "../a/e")],
    },
  )
  with_tool(() => {
    write_file("other.kick", "let a = 1;\n")
    for folder in ["a", "b", "c"] { io.make_folders("./{folder}") }
    for name in layout.entries { write_file(name, container.seal(name)) }
    for (link, target) in layout.links { file_details.make_symlink(target, link) }
    scenarios.check_concurrent(
      "pack team.kick a/e.kpk --backup",
      "pack other.kick b/e.kpk --backup",
    )
  })
}

test "only --backup waits for a folder that's locked" with scenarios {
  with_tool(() => {
    write_file("real/e", previous)
    file_details.make_symlink("real/e", "e.kpk")
    lock = io.lock("real/")
    expect run_command("pack team.kick e.kpk").exit_code == 0

    waiting = scenarios.start_command("pack team.kick e.kpk --backup")
    expect waiting.wait_for_exit(1m) is none
    _ = take lock
    expect waiting.wait_for_exit(1m) == 0
  })
}
