# kickpack

kickpack is for entrants in a robot-football contest who have to fit their team's program under a size limit,
and would like to keep their comments. It packs a program that's written in Kick, the contest's language, and
says where the bytes went and whether the entry fits. Unpacking gives back exactly the same file.

## Packing an entry

From the top of this project, build the program, and pack the example team for a limit of 1,024 bytes:

    stet build -o tmp/kickpack
    tmp/kickpack pack examples/harbour.kick tmp/entry.kpk --limit 1024

That saves the archive as tmp/entry.kpk, and prints this report on standard error:

    part       source  packed   share  bits/byte
    syntax        694      83   13.4%       0.96
    names       1,412     183   29.5%       1.04
    literals      146      49    7.9%       2.68
    comments      996     276   44.4%       2.22
    spacing     1,223      20    3.2%       0.13
    container       0      10    1.6%          -
    total       4,471     621  100.0%       1.11

    Coding by byte frequencies would take 2,523 bytes.
    The entry fits, with 403 bytes to spare.

To get the source back, unpack the archive. `cmp` prints nothing, because the two files are the same.

    tmp/kickpack unpack tmp/entry.kpk tmp/restored.kick
    cmp examples/harbour.kick tmp/restored.kick

## The commands

| Command | What it does |
|-|-|
| `pack SOURCE ARCHIVE` | It packs a source, and reports on it. |
| `unpack ARCHIVE [SOURCE]` | It restores a source, or prints it if you name no second file. |
| `report FILE` | It prints the report for a source or an archive, and saves nothing. |
| `costs SOURCE` | It says what you could cut, and saves nothing. |
| `generate` | It prints a made-up team. `--seed` chooses which, and `--size` how large. |

`pack`, `report` and `costs` take the contest's `--limit`. Give a command `--help` to see all its options.

| Exit code | What it means |
|-|-|
| 0 | The job is done, and the entry is within the limit if you gave one. |
| 1 | The input is refused. It's a damaged archive, or a source that's too large or won't parse, as in ``bad.kick:2:11: expected `)`, but found `;` ``. |
| 2 | The command line is wrong, a file can't be read or written, or a file needs `--force` to be replaced. |
| 3 | The entry is over the limit. `pack` still writes it. |

## What to cut

If your entry doesn't fit, `costs` lists what each item would save if it alone were cut. An item is a comment,
or a declaration of the file or of a player. `//` comments that stand alone on consecutive lines are one item.

    tmp/kickpack costs examples/harbour.kick --only comments --top 3 --limit 512

That prints this, and exits with 3:

    examples/harbour.kick:1-5: saves 82: // Harbour Town Dockers, entry for the s
    examples/harbour.kick:52-53: saves 31: /* Shoot if it's on, pass if it isn't, a
    examples/harbour.kick:114-114: saves 25: // Drop deeper when we are winning. TODO
    Now: 621 bytes, 109 over the limit.
    With all that is listed cut (3 of 13): 484 bytes, 28 to spare.

`--only` takes `comments`, `declarations` or `unused`. A `fn`, `const` or `let` is unused if no name outside
it refers to it, or is undeclared and spelled like it. Assigning to it counts, and a field's or an event's
name doesn't.

If more than `--top N` items qualify (20 unless it's given), it lists the N that the coder spends most on.
**That choice is an estimate:** an item that's left out may save more, since the first use of a word pays
for the later ones. The savings themselves are exact, and may be zero or negative. They don't add up, so
the last line gives the size with all of them cut. To get those sizes, cut as `costs` does:

- If only spaces and tabs precede and follow the item on its lines, delete those lines.
- Otherwise, if only spaces and tabs follow it on its line, delete it and those before it.
- Otherwise replace it with one space.

Keep any byte-order mark, and cut several items from the last to the first.

## Going back one step

`pack --backup` keeps what ARCHIVE held before replacing it. `out/entry.kpk` is kept as `out/entry.bak`, and
`entry` as `entry.bak`. To go back, copy the backup over ARCHIVE, or unpack it.

- A new backup replaces the earlier one. **`e` and `e.kpk` share e.bak,** so packing one of them with `--backup`
  loses the other's step back.
- If ARCHIVE already holds the new archive, or is missing, empty, a device or a standard stream, no backup is
  made, and the earlier one stays.
- If ARCHIVE is a link, the backup is named after the link, and holds the bytes that it led to.
- Two runs of `pack --backup` that reach one file take turns, whatever symbolic links they go through, unless
  its folder can't be locked. A `pack` without `--backup` doesn't wait.
- If ARCHIVE can't be read, or either file may not be written or has no room, `pack` names that file and
  leaves both as they were. But nothing is put back after a failure that comes once a file has been replaced.
  The message then says which of them "may already have been replaced", and your previous entry is in one of
  the two.

## Which files are replaced

A command writes only the output that you name and its backup, and refuses if either is its input.
It saves a file whole or not at all. Devices, pipes and empty files need no `--force`. For any other file, or a
link to one, these rules hold unless you give `--force`:

- `pack` replaces it, as ARCHIVE or as the backup, only if it begins with an archive's first byte.
- `unpack` replaces it only if it already holds exactly the source.
- A source of no bytes never changes it, since that's what a pipe usually gives when it fails.
- A sound backup isn't replaced by a damaged ARCHIVE. To keep that backup, pack without `--backup`.
- A file that can't be read, to find out what it holds, isn't replaced.

An archive is sound if its header, length and checksum are right, in either version of the format. To tell,
`pack` may read both files whole, but it decodes neither.

These rules have three limits:
- **A source that's cut short but still parses can't be detected,** and is packed as it stands.
- They go by what a file held when the command looked. Whatever is saved there between that look and the
  write can be lost, even with `--backup`.
- They don't protect a file that standard output or standard error has been sent to, even if you name the
  stream, as /dev/stdout. So `unpack entry.kpk >> entry.kpk` spoils its input.

## The language, Kick

    team "Rovers";
    const RANGE = 20;

    fn in_range(spot) {
        return distance(me.position, spot) < RANGE;  // in metres
    }

    player striker {
        on tick() {
            if me.has_ball and in_range(their_goal.center) { shoot(their_goal.center, 1.0); }
        }
    }

A file holds `team`, `const`, `let`, `fn`, `on` and `player` declarations, and a player holds more of
them. A block has `let`, `const`, `fn`, `if`/`else`, `while`, `for x in`, `return`, `break`, `continue`,
calls, assignments and inner blocks. A name is in scope from the end of its declaration, or a function
from its name, to the end of the block or player, and may hide any other.

Comments are `//` and `/* */`. **A lone CR doesn't end a `//` comment,** so if your lines end that way, the
first such comment takes the rest of the file.

The whole grammar is at the top of src/grammar.stet, and examples/harbour.kick is a full team.

## Sizes, times and memory

| Source | Bytes | Byte frequencies | bzip2 -9 | kickpack | Pack | Unpack |
|-|-:|-:|-:|-:|-:|-:|
| examples/harbour.kick | 4,471 | 2,523 | 1,639 | 621 | 0.07 s | 0.03 s |
| `generate --size 20000` | 20,132 | 12,835 | 4,511 | 2,382 | 0.09 s | 0.05 s |
| `generate --size 3000000` | 3,000,160 | 1,913,783 | 347,341 | 210,631 | 7 s | 3.5 s |

The times are on one core of a shared Xeon, and the largest took 120 MB. The example and the generator have
the same author as the sample that the models learn from, and generated teams are repetitive, so expect other
people's code to pack less tightly. Source that's hard to predict is slower too: 2 MB of names in random order
takes 25 s.

Each item that `costs` lists takes about half as long as `pack`. So the top 20 take 0.5 s for the example, and
a minute for 3 MB. For a team of 20 MB, `--top 1` takes a minute and 465 MB.

`pack`, `unpack`, `report` and `costs` refuse a source of more than `--max-source BYTES`, which is 20,000,000
by default. An archive that declares a larger source is refused before any of it is decoded, unless it's
damaged, which is reported first. The archive itself is read whole, however large it is.

At that default, a generated team takes 27 s to pack and 14 s to open, in 285 MB. Deep nesting takes far more
memory: 20 MB of nothing but brackets needs 2.9 GB. So if you open other people's entries, set the option to
the largest source that you expect. You can raise it too, but sources of gigabytes aren't supported: they may
exhaust memory, or crash the models.

## How it works

kickpack parses the source, and codes the syntax tree with an adaptive arithmetic coder.

| Part | Predicted from | In src/ |
|-|-|-|
| Each node | Its place in the grammar, its statement and call, and earlier code like it | codec, trail, repeats |
| Each name | What kind of declaration it refers to, and then which of those in scope | naming, lexicon |
| Comments, new names, literals | The letters and words before, ignoring case | spelling, alphabet |
| Spacing | The tokens on each side, open brackets, columns and the file's habits | spacing |

The predictions are mixed in channel.stet. All the models first learn from src/primer.kick, a sample team
that's built in, so a short entry doesn't start from nothing. container.stet describes the archive,
and versions.stet the versions of its format.

main.stet runs the commands that command_line.stet declares. Files are read in inputs.stet, and protected in
outputs.stet. `pack` saves its archive in storing.stet, with backups and locking. `costs` is in costs.stet,
with items, usage and cutting. Before you commit a change, run `stet prove --thorough`, and then
`stet test --thorough --scripts`. NOTES.md has the rules that it has to keep.

## What's proved, and what's only tested

### Proved

**Each stage of the round trip is proved, but not the trip as a whole.**
- No source crashes the parser. Its tree holds the whole source, as tokens that the grammar derives, with only
  spacing and whole comments between them.
- From what it writes, the encoder rebuilds exactly the source that was parsed. On the way, folding case loses
  nothing, and a name is bound to its latest declaration in a scope that's open.
- Given the encoder's predictions, the arithmetic decoder reads back any series of bits.
- The container gives back what was put in it, and no input can crash the code that opens it.

**Bad input is refused.**
- A syntax error's line and column point to the start of what it complains of.
- An archive that's cut short anywhere, or has any one byte changed, isn't opened.
- No source over `--max-source` is parsed, decoded or written by `unpack`, and an archive that declares one is
  refused. Whatever an archive really holds, the source that's rebuilt never grows past the size that it declares.

**Your files are protected.**
- `pack` saves only the archive of its input, and `unpack` writes only the source in its input.
- No command changes any file but its output and the backup, and it first checks that neither is the input.
- The five rules about `--force` under "Which files are replaced" hold, within the limits given there.
- `pack --backup` copies ARCHIVE before replacing it, except where "Going back one step" says that no backup is
  made. It does that only once the new entry has been written out and synced.
- The copy is never of an empty file or of the new archive, and never goes to a device, or to ARCHIVE itself
  through a symbolic link. Without `--backup`, nothing is copied or locked.

**You're told the truth about the limit.**
- A command exits with 0 or 3 only once its output is written, which for `pack` is the archive and not the
  report. It chooses 3 exactly when the archive is over the limit, 1 exactly when it refuses its input, and 2
  only for a wrong command line, or a file that can't be used or needs `--force`.
- The report and the last line of `costs` say that there are bytes to spare exactly when their size is within
  the limit that you gave. The report's parts add up to the archive's size.

**The figures from `costs` are exact.**
- Each size and saving is what `pack` gives for the source after that cut.
- Cutting one item takes nothing else but spacing, and never runs its neighbours together.
- Given what each name refers to, a declaration is marked unused exactly as "What to cut" says.
- With `--top N`, it lists N items, or all that it finds if that's fewer, and runs the encoder at most N + 3
  times.

### Checked on every run

It isn't proved that the decoder's models make the same predictions as the encoder's, though both run the same
code. So `pack` unpacks its own archive and compares that with the source before it writes anything, which is
why it takes twice as long. The models' indexes and counts are checked as they run too, and `costs` checks that
each cut leaves a source that parses. If any of these checks failed, the command would crash and leave your
files alone.

### Only tested

The proofs say what a command never does, and what's true when it succeeds. **That it goes ahead when it
should is only tested:** that it takes every valid team up to `--max-source`, and replaces a file when that's
allowed. So are these:

- **Round trips.** The tests draw sources from the whole grammar, and try shadowed and undeclared names, deep
  nesting and megabytes. They check that scopes open and close where the language says, that archives of
  version 1 still open, and that a source still packs to the same bytes of version 2.
- **Bad input.** The tests check that the syntax error that's reported is the first, that an endless source is
  refused, and that forged contents with a valid checksum don't crash the decoder. `report` takes an archive
  whose first byte has changed for a source, and they check that it won't parse.
- **Saving.** The tests check that a file is saved whole or not at all, that an unpacked file gets the source's
  bytes, and that a backup gets the right name and bytes. They also try `pack --backup` with crashes, a failing
  disk, no room, no right to write, and two runs at once.
- **`costs`.** The tests check which items are found and chosen, their order, and what each name refers to.
  They check that cuts, alone or together, follow the three rules and leave every other token and comment as it
  was, and that cutting what's unused doesn't change what a name refers to.
- **What's printed.** The tests check the wording of messages, how numbers are printed, and how the report
  splits the bytes among its parts.
- **Sizes and times.** The tests check those of large sources, and that packing doesn't get worse as a source
  goes on. It isn't proved that time and memory stay in proportion to a source's size.

Damage to several bytes of an archive is left to a CRC-32, which misses about one case in four billion. It's no
defence against deliberate changes.
