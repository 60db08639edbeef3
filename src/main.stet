// The kickpack command. This is the only module that reads or writes anything.
import cli
import io
import system
import ./archive { Entry }
import ./container
import ./generator
import ./report

// Nothing is written for a source or an archive that's refused.
claim before io.save(_, _) { archive.pack returned _ }
claim before io.save_or_print(_, _) { archive.unpack returned _ }
claim never uses files except [io.read, io.is_same_file, io.save, io.save_or_print]

// Packs programs in Kick, the robot-football language, and keeps every comment.
type Command =
  | pack(source: cli.File, archive: cli.File, Contest)  // pack a source, and report on it
  | unpack(archive: cli.File, source: cli.File?)  // restore a source, or print it
  | report(file: cli.File, Contest)  // say where the bytes of a source or an archive go
  | generate(Generate)  // print a made-up team

data Contest {
  limit: Size?,  // the largest archive that the contest accepts
}

data Generate {
  seed: u64 = 1,        // which team to make
  size: Size = 10_000,  // make at least this many bytes
}

Command is cli.Cli
Contest is cli.Cli { limit as "--limit BYTES" }
Generate is cli.Cli { size as "--size BYTES" }

table Exit   | code: u8 {
  done       | 0
  refused    | 1
  cannot_run | 2
  too_large  | 3
}

// A source or an archive that's turned away, with the message for the user.
data Refusal { message: Text }
data OutputIsInput {}

fn read_input(input: cli.File, output: cli.File?) -> List<u8> {
  if output is some(file) and io.is_same_file(input.path(), file.path()) { fail OutputIsInput {} }
  io.read(input.path())
}

fn packed(file: cli.File, source: [u8]) -> Entry {
  archive.pack(source) catch error { fail Refusal { message: "{file.text()}:{error.message()}" } }
}

fn unpacked(file: cli.File, bytes: [u8]) -> Entry {
  archive.unpack(bytes) catch damage { fail Refusal { message: "{file.text()}: {damage.message}" } }
}

// Returns the report, and the way to exit once it's printed.
fn judge(entry: Entry, contest: Contest) -> (Text, Exit) {
  claim if contest.limit is some(limit) and entry.archive.size > limit {
    result.1 == :too_large
  } else {
    result.1 == :done
  }

  verdict = report.verdict(entry.archive, contest.limit)
  (report.text(entry, verdict), if verdict is :too_large(_) { :too_large } else { :done })
}

fn run(command: Command) -> Exit {
  match command {
    :pack(input, output, contest) => {
      entry = packed(input, read_input(input, output))
      io.save(output.path(), entry.archive)
      (text, exit) = judge(entry, contest)
      io.print_error(text)  // The archive may be going to standard output.
      exit
    }
    :unpack(input, output) => {
      entry = unpacked(input, read_input(input, output))
      io.save_or_print(output?.path(), add => add(entry.source))
      :done
    }
    :report(input, contest) => {
      bytes = read_input(input, none)
      entry = if container.has_mark(bytes) { unpacked(input, bytes) } else { packed(input, bytes) }
      (text, exit) = judge(entry, contest)
      Console.print(text)
      exit
    }
    :generate(options) => {
      io.write_stdout(generator.team(options.seed, options.size))
      :done
    }
  }
}

fn main() -> u8 {
  command = cli.read<Command>("kickpack") catch e { return cli.report(e) }
  exit = run(command) catch failure {
    return match failure {
      Refusal(refusal) => io.report(Exit.refused.code, system.unquoted_line(refusal.message))
      OutputIsInput(_) =>
        io.report(Exit.cannot_run.code, "kickpack: the output would replace the input")
      io.Error(error) => io.report(Exit.cannot_run.code, "kickpack: {error}")
    }
  }

  exit.code
}
