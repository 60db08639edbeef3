// The kickpack command. This is the only module that reads or writes anything.
import cli
import io
import system
import ./archive
import ./generator

// Packs programs in Kick, the robot-football language, and keeps every comment.
type Command =
  | pack(source: cli.File, archive: cli.File)     // pack a source
  | unpack(archive: cli.File, source: cli.File?)  // restore a source, or print it
  | generate(Generate)                            // print a made-up team

data Generate {
  seed: u64 = 1,        // which team to make
  size: Size = 10_000,  // make at least this many bytes
}

Command is cli.Cli
Generate is cli.Cli { size as "--size BYTES" }

table Exit   | code: u8 {
  done       | 0
  refused    | 1
  cannot_run | 2
}

// A source or an archive that's turned away, with the message for the user.
data Refusal { message: Text }
data OutputIsInput {}

fn read_input(input: cli.File, output: cli.File?) -> List<u8> {
  if output is some(file) and io.is_same_file(input.path(), file.path()) { fail OutputIsInput {} }
  io.read(input.path())
}

fn pack(source: cli.File, output: cli.File) -> Exit {
  text = read_input(source, output)
  packed = archive.pack(text) catch error {
    fail Refusal { message: "{source.text()}:{error.message()}" }
  }

  io.save_or_print(output.path(), add => add(packed.archive))
  :done
}

fn unpack(input: cli.File, output: cli.File?) -> Exit {
  bytes = read_input(input, output)
  unpacked = archive.unpack(bytes) catch damage {
    fail Refusal { message: "{input.text()}: {damage.message}" }
  }

  io.save_or_print(output?.path(), add => add(unpacked.source))
  :done
}

fn run(command: Command) -> Exit {
  match command {
    :pack(source, output) => pack(source, output)
    :unpack(input, output) => unpack(input, output)
    :generate(options) => {
      io.write_stdout(generator.team(options.seed, options.size))
      :done
    }
  }
}

fn main() -> u8 {
  command = cli.read<Command>("kickpack") catch e { return cli.report(e) }
  exit = run(command) catch failure {
    return match failure {
      Refusal(refusal) => io.report(Exit.refused.code, system.unquoted_line(refusal.message))
      OutputIsInput(_) =>
        io.report(Exit.cannot_run.code, "kickpack: the output would replace the input")
      io.Error(error) => io.report(Exit.cannot_run.code, "kickpack: {error}")
    }
  }

  exit.code
}
