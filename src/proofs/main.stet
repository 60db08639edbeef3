// The terms that the claims in main.stet use.
part of main

spec fn stands_for(output: Output, file: cli.File) -> Bool {
  output.name[..] == file.text() and output.path == file.path()
}

spec fn spares(input: cli.File, output: Output) -> Bool {
  io.is_same_file(input.path(), output.path) returned false
}

spec fn is_allowed(source_size: Int) -> Bool {
  any cli.read<Command>(_, _, _, _, _) returned command {
    match command {
      :pack(_, _, _, _, _, bound) | :unpack(_, _, _, bound) => source_size <= bound.max_source
      :report(_, _, bound) | :costs(_, _, _, bound) => source_size <= bound.max_source
      :generate(_) => false
    }
  }
}

spec fn was_read(input: cli.File, bytes: [u8]) -> Bool {
  (any io.read(path, _) returned contents { path == input.path() and contents == bytes })
    or any inputs.read_source_or_archive(file, _) returned contents {
      file == input and contents == bytes
    }
}

spec fn is_archive_of(input: cli.File, bytes: [u8]) -> Bool {
  any archive.pack(source) returned entry { was_read(input, source) and bytes == entry.archive }
}

spec fn is_source_in(input: cli.File, bytes: [u8]) -> Bool {
  any archive.unpack(given, _) returned entry { was_read(input, given) and bytes == entry.source }
}

spec fn has_io_failed() -> Bool {
  io.is_same_file failed _
    or io.read failed _
    or inputs.read_source_or_archive failed io.Error
    or outputs.write_source failed _
    or io.write_stdout failed _
}

spec fn has_refused_input() -> Bool {
  inputs.read_source failed Refusal
    or inputs.read_source_or_archive failed Refusal
    or archive.pack failed _
    or archive.unpack failed _
    or costs.survey failed _
}

// `unpack` keeps an output only without `--force`, and only once the archive has been accepted.
spec fn has_kept_output() -> Bool {
  any cli.read<Command>(_, _, _, _, _) returned :unpack(_, _, forcing, _) {
    not forcing.force and archive.unpack returned _ and Output.check_loses_nothing failed _
  }
}

spec fn code_for(archive_size: Int, contest: Contest) -> u8 {
  if contest.limit is some(limit) and archive_size > limit { 3 } else { 0 }
}
