// The kickpack command. It runs what the command line asks for, and chooses the exit code.
part proofs/main

import cli
import file_changes { Writer }
import file_details
import io
import system
import ./archive { Entry }
import ./codec
import ./command_line { Command, Contest }
import ./container
import ./costs
import ./generator
import ./inputs { Refusal }
import ./outputs { CannotWrite, Output, loses_nothing }
import ./parser
import ./report
import ./storing

table Exit   | code: u8 {
  done       | 0
  refused    | 1
  cannot_run | 2
  too_large  | 3
}

// Returns the report, and the way to exit once it's printed.
fn judge(entry: Entry, contest: Contest) -> (Text, Exit) {
  claim if contest.limit is some(limit) and entry.archive.size > limit {
    result.1 == :too_large
  } else {
    result.1 == :done
  }

  claim result.0.ends_with(" to spare.") == (contest.limit is not none and result.1 == :done)

  verdict = report.verdict(entry.archive.size, contest.limit)
  (report.text(entry, verdict), exit_for(verdict))
}

fn exit_for(verdict: report.Verdict) -> Exit {
  if verdict is :too_large(_) { :too_large } else { :done }
}

fn run(command: Command) -> Exit {
  // The only report that's printed is the one that goes with the exit code.
  claim before io.print_error(text) { last judge returned (judged, _) and text == judged }
  claim before io.write_stdout(bytes) {
    match command {
      :generate(_) => true
      :costs(_, _, contest, _) => any costs.Survey.text(survey, _, _, limit) returned text {
        bytes == text
          and limit == contest.limit
          and last costs.survey returned found
          and identical(survey, found)
      }
      else => last judge returned (judged, _) and bytes == "{judged}\n".bytes
    }
  }

  claim Console.print never called  // It can't say that its output was lost.
  claim judge.calls.size <= 1
  claim if succeeds {
    every judge(_, _) returned judged { result == judged.1 }
  }

  claim if succeeds and command is :costs(input, _, contest, _) {
    any costs.survey(source, _, _) returned survey {
      result.code == code_for(survey.size_now, contest) and was_read(input, source)
    }
  }

  // No command that takes an archive accepts one that's cut short.
  claim if succeeds and command is not :pack(_, _, _, _, _, _) | :costs(_, _, _, _) {
    (every io.read(_, _) returned bytes { not container.is_cut_short(bytes) })
      and every inputs.read_source_or_archive(_, _) returned bytes {
        not container.is_cut_short(bytes)
      }
  }

  match command {
    :pack(input, file, contest, forcing, backing_up, bound) => {
      output = Output(file)
      output.check_isnt_input(input)
      entry = inputs.packed(input, inputs.read_source(input, bound))
      storing.save_entry(input, output, entry, forcing, backing_up)
      (text, exit) = judge(entry, contest)
      io.print_error(text)  // The archive may be going to standard output.
      exit
    }
    :unpack(input, file, forcing, bound) => {
      output = file.map(it => Output(it))
      if output is some(it) { it.check_isnt_input(input) }
      entry = inputs.unpacked(input, io.read(input.path()), bound)
      if not forcing.force and output is some(it) {
        it.check_loses_nothing(entry.source, :unpacked_source)
      }

      outputs.write_source(output, entry.source)
      :done
    }
    :report(input, contest, bound) => {
      bytes = inputs.read_source_or_archive(input, bound)
      entry = if container.could_be_archive(bytes) {
        inputs.unpacked(input, bytes, bound)
      } else {
        inputs.packed(input, bytes)
      }

      (text, exit) = judge(entry, contest)
      io.write_stdout("{text}\n")
      exit
    }
    :costs(input, listing, contest, bound) => {
      source = inputs.read_source(input, bound)
      survey = inputs.surveyed(input, source, listing)
      io.write_stdout(survey.text(system.raw_name_bytes(input.text()), source, contest.limit))
      exit_for(report.verdict(survey.size_now, contest.limit))
    }
    :generate(options) => {
      io.write_stdout(generator.team(options.seed, options.size))
      :done
    }
  }
}

fn main() -> u8 {
  // A command exits with 0 or 3 only once it has done its job. The archive's size decides which.
  claim result is 1 | 2
    or cli.read<Command> failed _
    or any cli.read<Command>(_, _, _, _, _) returned command {
      match command {
        :pack(_, _, contest, _, _, _) => any storing.save_entry(_, _, entry, _, _) returned _ {
          result == code_for(entry.archive.size, contest)
        }
        :unpack(_, _, _, _) => result == 0 and outputs.write_source returned _
        :report(input, contest, _) => any judge(entry, _) returned _ {
          result == code_for(entry.archive.size, contest)
            and io.write_stdout returned _
            and (was_read(input, entry.archive) or is_archive_of(input, entry.archive))
        }
        :costs(input, _, contest, _) => any costs.survey(source, _, _) returned survey {
          result == code_for(survey.size_now, contest)
            and io.write_stdout returned _
            and was_read(input, source)
        }
        :generate(_) => result == 0 and io.write_stdout returned _
      }
    }

  // It exits with 1 just if its input is refused.
  claim cli.read<Command> failed _ or (result == 1) == has_refused_input()

  // It exits with 2 only for a wrong command line, for trouble with a file, or to keep an output.
  claim result != 2
    or cli.read<Command> failed _
    or io.is_same_file returned true
    or has_io_failed()
    or storing.save_entry failed _
    or has_kept_output()

  command = cli.read<Command>("kickpack") catch e { return cli.report(e) }
  exit = run(command) catch failure {
    return match failure {
      Refusal(refusal) => io.report(Exit.refused.code, system.unquoted_line(refusal.message))
      CannotWrite(trouble) => io.report(Exit.cannot_run.code, trouble.message)
      io.Error(error) => io.report(Exit.cannot_run.code, "kickpack: {error}")
    }
  }

  exit.code
}

// The rest are the claims about the whole program, which can only go in this file.

// All that `pack` saves is the archive of its input, in the file that was named for that, and with
// the options that were given. The claims in storing.stet say what it may replace.
claim before storing.save_entry(input, output, entry, forcing, backing_up) {
  any cli.read<Command>(_, _, _, _, _) returned :pack(from, to, _, force, backup, _) {
    (input, forcing, backing_up) == (from, force, backup)
      and stands_for(output, to)
      and spares(input, output)
      and was_read(input, entry.source)
      and is_archive_of(input, entry.archive)
  }
}

// All that `unpack` writes is the source that its input holds, where it was asked to.
claim before outputs.write_source(destination, bytes) {
  any cli.read<Command>(_, _, _, _, _) returned :unpack(input, to, _, _) {
    is_source_in(input, bytes)
      and if destination is some(output) {
        to is some(file) and stands_for(output, file) and spares(input, output)
      } else {
        to is none
      }
  }
}

// Unless it's forced to, `unpack` never changes what a file holds.
claim before outputs.write_source(destination, bytes) {
  any cli.read<Command>(_, _, _, _, _) returned :unpack(_, _, forcing, _) {
    if destination is some(output) { forcing.force or loses_nothing(output, bytes) }
  }
}

// No source that's larger than `--max-source` is parsed, decoded or written.
claim before parser.parse(source) { is_allowed(source.size) or source == codec.primer }
claim before codec.decode(_, _, source_size) { is_allowed(source_size) }
claim before outputs.write_source(_, source) { is_allowed(source.size) }

// Nothing is written in any other way, or for a source or an archive that's refused.
claim before io.save_or_print(_, _) { archive.unpack returned _ }
claim never uses io.save_or_print except [outputs.write_source]
claim never uses storing.save_archive except [storing.save_entry]
claim never uses io.save except [storing.save_archive]
claim never uses io.copy_file except [storing.save_archive]
claim never uses file_changes.save_by_writer except [storing.save_archive]
claim never uses io.Folder.lock except [storing.save_entry]

claim never uses files except [
  io.read,
  io.is_same_file,
  io.stat,
  io.stat_no_follow,
  io.open,
  io.File.read_all,
  io.reader,
  io.Reader.fill,
  file_details.resolve_link,
  file_details.with_parent,
  file_details.metadata_of,
  io.Folder.lock,
  io.copy_file,
  io.save,
  io.save_or_print,
  file_changes.save_by_writer,
  Writer.add,
  Writer.sync,
]
