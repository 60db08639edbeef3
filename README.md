# kickpack

Packs a robot-football team's program to fit a contest's size limit, and keeps every comment. It parses
the source, and codes the syntax tree with an adaptive arithmetic coder. Unpacking gives back the same
bytes.

    stet build -o tmp/kickpack

    tmp/kickpack pack examples/harbour.kick tmp/entry.kpk --limit 1024
    tmp/kickpack pack examples/harbour.kick tmp/entry.kpk --backup  # keeps a different entry
    tmp/kickpack unpack tmp/entry.kpk tmp/restored.kick    # with no second file, it prints
    tmp/kickpack report tmp/entry.kpk --limit 1024         # takes a source too, and saves nothing
    tmp/kickpack costs examples/harbour.kick --limit 512   # says what to cut, and saves nothing
    tmp/kickpack generate --seed 7 --size 20000 > tmp/team.kick

`report` prints this, and so does `pack`, on standard error:

    part       source  packed   share  bits/byte
    syntax        694      83   13.4%       0.96
    names       1,412     183   29.5%       1.04
    literals      146      49    7.9%       2.68
    comments      996     276   44.4%       2.22
    spacing     1,223      20    3.2%       0.13
    container       0      10    1.6%          -
    total       4,471     621  100.0%       1.11

    Coding by byte frequencies would take 2,523 bytes.
    The entry fits, with 403 bytes to spare.

| Exit code | Meaning |
|-|-|
| 0 | Done, and within the limit if there is one |
| 1 | The source won't parse, as in ``bad.kick:2:11: expected `)`, but found `;` ``, or is over `--max-source`, or the archive is refused |
| 2 | The command line is wrong, a file can't be read or written, or the output or its backup needs `--force` |
| 3 | The entry is over the limit. `pack` still writes it |

If the output is an ordinary file that isn't empty, or a link to one, `pack` replaces it only if it begins
with an archive's first byte, and `unpack` only if it already holds exactly the source. `--force` replaces
any file but the input.

`pack`, `unpack`, `report` and `costs` refuse a source of more than `--max-source BYTES`, by default
20,000,000. An archive that declares a larger source is refused before any of it is decoded, unless it's
damaged, which is reported first. The archive's own size isn't bounded. Raise the option to pack or open
something larger, but sources of gigabytes aren't supported: they may exhaust memory, or crash the models.

## Going back one step

`pack --backup` keeps what ARCHIVE held before replacing it. `out/entry.kpk` is kept as `out/entry.bak`, and
`entry` as `entry.bak`. To go back, copy that over ARCHIVE, or unpack it.

- A new backup replaces the earlier one. That needs `--force` only if the file there isn't an archive, or
  can't be read to find out.
- If ARCHIVE already holds the new archive, or is missing, empty, a device or a standard stream, no backup is
  made, and the earlier one stays.
- If ARCHIVE is a link, the backup is named after the link, and holds the bytes that it led to.
- If ARCHIVE can't be read or the backup can't be written, `pack` names that file, exits with 2 and leaves
  ARCHIVE as it was.

## What to cut

`costs` lists what each declaration of the file or of a player, and each comment, would save if it alone
were cut. `//` comments that stand alone on consecutive lines are one item. With
`--only comments --top 3 --limit 512`, it prints this and exits with 3:

    examples/harbour.kick:1-5: saves 82: // Harbour Town Dockers, entry for the s
    examples/harbour.kick:52-53: saves 31: /* Shoot if it's on, pass if it isn't, a
    examples/harbour.kick:114-114: saves 25: // Drop deeper when we are winning. TODO
    Now: 621 bytes, 109 over the limit.
    With all that is listed cut (3 of 13): 484 bytes, 28 to spare.

`--only` takes `comments`, `declarations` or `unused`. A `fn`, `const` or `let` is unused if no name outside
it refers to it, or is undeclared and spelled like it. Assigning to it counts, and a field's or an event's
name doesn't.

If more than `--top N` items qualify (20 unless it's given), it lists the N that the coder spends most on.
**That choice is an estimate:** an item that's left out may save more, since the first use of a word pays
for the later ones. The savings themselves are exact, and may be zero or negative. They don't add up, so
the last line gives the size with all of them cut. To get those sizes, cut as `costs` does:

- If only spaces and tabs precede and follow the item on its lines, delete those lines.
- Otherwise, if only spaces and tabs follow it on its line, delete it and those before it.
- Otherwise replace it with one space.

Keep any byte-order mark, and cut several items from the last to the first.

Each listed item takes about half as long as `pack`. So the top 20 take 0.5 s for the example, and a minute
for 3 MB. For a team of 20 MB, `--top 1` takes a minute and 465 MB.

## The language, Kick

    team "Rovers";
    const RANGE = 20;

    fn in_range(spot) {
        return distance(me.position, spot) < RANGE;  // in metres
    }

    player striker {
        on tick() {
            if me.has_ball and in_range(their_goal.center) { shoot(their_goal.center, 1.0); }
        }
    }

A file holds `team`, `const`, `let`, `fn`, `on` and `player` declarations, and a player holds more of
them. A block has `let`, `const`, `fn`, `if`/`else`, `while`, `for x in`, `return`, `break`, `continue`,
calls, assignments and inner blocks. A name is in scope from the end of its declaration, or a function
from its name, to the end of the block or player, and may hide any other. Comments are `//` and `/* */`.
The whole grammar is at the top of src/grammar.stet, and examples/harbour.kick is a full team.

## How it packs

| Part | Predicted from | In src/ |
|-|-|-|
| Each node | Its place in the grammar, its statement and call, and earlier code like it | codec, trail, repeats |
| Each name | What kind of declaration it refers to, and then which of those in scope | naming, lexicon |
| Comments, new names, literals | The letters and words before, ignoring case | spelling, alphabet |
| Spacing | The tokens on each side, open brackets, columns and the file's habits | spacing |

The predictions are mixed in channel.stet. All the models first learn from src/primer.kick, a sample team
that's built in, so a short entry doesn't start from nothing. container.stet describes the archive,
and versions.stet the versions of its format. `costs` is in costs.stet, with items, usage and cutting.

| Source | Bytes | Byte frequencies | bzip2 -9 | kickpack | Pack | Unpack |
|-|-:|-:|-:|-:|-:|-:|
| examples/harbour.kick | 4,471 | 2,523 | 1,639 | 621 | 0.07 s | 0.03 s |
| `generate --size 20000` | 20,132 | 12,835 | 4,511 | 2,382 | 0.09 s | 0.05 s |
| `generate --size 3000000` | 3,000,160 | 1,913,783 | 347,341 | 210,631 | 7 s | 3.5 s |

The times are on one core of a shared Xeon, and the largest took 120 MB. The example and the generator
have the same author as the primer, and generated teams are repetitive, so expect other people's code to
pack less tightly. Source that's hard to predict is slower too: 2 MB of names in random order takes 25 s.

At the default `--max-source`, a generated team takes 27 s to pack and 14 s to open, in 285 MB. Deep nesting
takes far more memory: 20 MB of nothing but brackets needs 2.9 GB. If you open other people's entries, set
the option to the largest source that you expect.

## What's proved, and what isn't

The exact round trip is proved stage by stage, but not as a whole. So it's also **checked on every run**:
`pack` unpacks its own archive and compares that with the source before it writes anything, which is why
it takes twice as long. If they differed, it would crash and leave your files alone.

### The round trip

| Stage | Proved | Where the proof stops |
|-|-|-|
| Parsing | No source crashes the parser. A tree's tokens and gaps are the whole source, a gap has only spacing and whole comments, and the grammar derives those tokens. | That every valid team is accepted is only tested. |
| Case | Any bytes come back from having their case folded, and each symbol from its nibbles. | |
| Scopes | The lexicon binds a name to its latest declaration in an open scope, and closing a scope uncovers what it hid. A used name is always in the pool that's coded for it. | That scopes open and close where the language says is only tested. |
| Encoding | The source that the encoder rebuilds from its choices, names, comments and spacing is exactly the one that was parsed. It never finds a tree garbled or a gap unknown, and always has a value to write. | The models' indexes and counts are checked at run time, so a slip there could still crash. |
| Arithmetic coder | Given the encoder's chances, the decoder reads back any series of bits, and accepts its end. | |
| Container | The source's size and code come out as they went in, and no input can crash the code that opens it. | |

What's missing is that the decoder's models work out the same chances, and so the same values, as the
encoder's did. Both run the same code. That they agree is checked on every run, and tested on sources
drawn from the whole grammar, on shadowed and undeclared names, on deep nesting and on megabytes.

### The other rules

Proved:
- A syntax error's line and column are those of the start of a token, or of the stray byte, comment,
  string or number that it complains of. An unexpected token is named rightly, and the refusal begins
  with the file and that place. That it's the *first* token that can't fit is only tested, against a
  second parser with no lookahead.
- An archive that's cut short anywhere, or has any one byte changed, is refused. If it's the first byte
  that's changed, `report` takes the file for a source, and it's only tested that this won't parse.
- `pack` saves only the archive that it made from its input, and `unpack` writes only the source that it
  got from its input. Each writes only to the output that was named, and only after finding that it isn't
  the input. Apart from the backup, no command changes a file in any other way, but none checks where its
  standard output has been sent. The proof follows `unpack`'s bytes to standard output, but for a file it
  stops at `write_source` in src/main.stet, which is tested.
- Without `--force`, `pack` saves over an ordinary file only if it found it to be empty or to begin with an
  archive's first byte, and `unpack` only if it found it to be empty or to hold the same source. An output
  that's named as a standard stream, such as /dev/stdout, isn't checked. It's only tested that they do
  replace such a file, and that they look after reading their input. Another program's save in the
  instant between the look and the write can be lost, even with `--backup`.
- `pack --backup` saves over ARCHIVE only once it has copied it to the backup, or has found it to be one of
  the kinds above that get none. It never copies a file that it read as empty or as the new archive. It
  first finds that the backup isn't the source, a device or ARCHIVE through a symbolic link, and without
  `--force`, that it's missing, empty or begins as an archive does. Without `--backup`, nothing is copied
  or locked. The backup's name, and that the copy has the same bytes, are only tested.
- No source over `--max-source` is given to the parser, asked of the decoder or written by `unpack`. An
  archive is refused as too large exactly when it's whole and declares more than that, and `report` refuses
  a source as too large exactly when it is. That `pack` takes one of exactly that size is only tested.
- Whatever an archive really holds, the source that's rebuilt never grows past the size that it declares.
  A comment, name or literal that's spelled out stays within the room that it's given, and takes at most
  two symbols for each byte, and two more. It isn't proved that the whole decoder's time and memory are in
  proportion to the declared size.
- Each command exits with 0 or 3 only once its output is written, which for `pack` is the archive and not
  the report. `pack`, `report` and `costs` choose 3 exactly when the archive is over the limit. A command
  exits with 1 exactly when its input is refused, and with 2 only for a wrong command line, for trouble
  with a file, or to keep an output. It keeps one only without `--force`, and once it has accepted the
  input.
- The report ends by saying that there are bytes to spare exactly when the archive is within a limit, and
  the packed sizes of its parts add up to the archive's size. How they're split and printed is only tested.
- Each size and saving that `costs` works out is what `pack` gives for the source after that cut. Its last
  line says that there are bytes to spare exactly when that size is within a limit. It lists N items, or
  all that qualify, and runs the encoder at most N + 3 times. Finding, choosing and ordering the items, and
  how they and the numbers are printed, are only tested.
- Cutting one item takes nothing else but spacing, and never runs its neighbours together. That what's left
  parses is checked on every run. That a cut follows the three rules above, and that every other token and
  comment stays as it was, alone or with other cuts, are only tested.
- Given what each name refers to, a declaration is marked unused exactly when the rule above says so.
  Finding what they refer to is only tested, against a second reading of the rules of scope, and so is that
  cutting what's unused changes none of that.

Only tested:
- Archives of version 1 still open, and the same source still packs to the same bytes of version 2.
  test/format.sh has an archive for each size of the models' table, and test/large.sh a checksum for 3 MB.
- The sizes and times achieved, and that packing doesn't get worse as a source goes on (test/steady.sh).
- Output is saved whole or not at all.
- After a crash or a failing disk during `pack --backup`, the previous entry is whole in ARCHIVE or in the
  backup. Two such runs at once leave what they would one after the other.
- Devices and pipes need no `--force`, and an endless source is refused (test/run.sh).
- Forged contents with a valid checksum don't crash the decoder.

Damage to several bytes is left to a CRC-32, which misses about one case in four billion. It's no defence
against deliberate changes.
