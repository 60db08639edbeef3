// The commands and their options. The comments on Command and on the fields are what --help prints.
import cli
import ./costs

// Packs programs in Kick, the robot-football language, and keeps every comment.
pub type Command =
  // pack a source, and report on it
  | pack(source: cli.File, archive: cli.File, Contest, ForceFlag, BackupFlag, Bound)
  | unpack(archive: cli.File, source: cli.File?, ForceFlag, Bound)  // restore a source, or print it
  | report(file: cli.File, Contest, Bound)  // say where the bytes of a source or an archive go
  | costs(source: cli.File, Listing, Contest, Bound)  // say what cutting each item would save
  | generate(Generate)  // print a made-up team

pub data Contest {
  limit: Size?,  // the largest archive that the contest accepts
}

pub data ForceFlag {
  force: Bool,  // replace the output, whatever it holds
}

pub data BackupFlag {
  backup: Bool,  // keep what ARCHIVE held, in a .bak file beside it
}

pub data Bound {
  max_source: Size = 20_000_000,  // the largest source to accept
}

pub data Listing {
  top: Size = 20,     // list at most this many items
  only: costs.Kind?,  // list only these items
}

pub data Generate {
  seed: u64 = 1,        // which team to make
  size: Size = 10_000,  // make at least this many bytes
}

pub Command is cli.Cli
pub Contest is cli.Cli { limit as "--limit BYTES" }
pub ForceFlag is cli.Cli
pub BackupFlag is cli.Cli
pub Bound is cli.Cli { max_source as "--max-source BYTES" }
pub Listing is cli.Cli { top as "--top N", only as "--only KIND" }
pub Generate is cli.Cli { size as "--size BYTES" }
