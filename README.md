# kickpack

Packs a robot-football team's program to fit a contest's size limit, and keeps every comment. It parses
the source, and codes the syntax tree with an adaptive arithmetic coder. Unpacking gives back the same
bytes.

    stet build -o tmp/kickpack

    tmp/kickpack pack examples/harbour.kick tmp/entry.kpk --limit 1024
    tmp/kickpack pack examples/harbour.kick tmp/entry.kpk --backup  # keeps a different entry
    tmp/kickpack unpack tmp/entry.kpk tmp/restored.kick    # with no second file, it prints
    tmp/kickpack report tmp/entry.kpk --limit 1024         # takes a source too, and saves nothing
    tmp/kickpack costs examples/harbour.kick --limit 512   # says what to cut, and saves nothing
    tmp/kickpack generate --seed 7 --size 20000 > tmp/team.kick

`report` prints this, and so does `pack`, on standard error:

    part       source  packed   share  bits/byte
    syntax        694      83   13.4%       0.96
    names       1,412     183   29.5%       1.04
    literals      146      49    7.9%       2.68
    comments      996     276   44.4%       2.22
    spacing     1,223      20    3.2%       0.13
    container       0      10    1.6%          -
    total       4,471     621  100.0%       1.11

    Coding by byte frequencies would take 2,523 bytes.
    The entry fits, with 403 bytes to spare.

| Exit code | Meaning |
|-|-|
| 0 | Done, and within the limit if there is one |
| 1 | The source won't parse, as in ``bad.kick:2:11: expected `)`, but found `;` ``, or is over `--max-source`, or the archive is refused |
| 2 | The command line is wrong, a file can't be read or written, or the output or its backup needs `--force` |
| 3 | The entry is over the limit. `pack` still writes it |

If the output is an ordinary file that isn't empty, or a link to one, `pack` replaces it only if it begins
with an archive's first byte, and `unpack` only if it already holds exactly the source. `--force` replaces
any file but the input.

A pipe that fails usually gives `pack` a source of no bytes. So without `--force`, an empty source never changes
an ordinary file that isn't empty: `pack` says so, and exits with 2. **A source that's cut short but still parses
can't be detected,** and is packed as it stands.

`pack`, `unpack`, `report` and `costs` refuse a source of more than `--max-source BYTES`, by default
20,000,000. An archive that declares a larger source is refused before any of it is decoded, unless it's
damaged, which is reported first. The archive's own size isn't bounded. Raise the option to pack or open
something larger, but sources of gigabytes aren't supported: they may exhaust memory, or crash the models.

## Going back one step

`pack --backup` keeps what ARCHIVE held before replacing it. `out/entry.kpk` is kept as `out/entry.bak`, and
`entry` as `entry.bak`. To go back, copy that over ARCHIVE, or unpack it.

- A new backup replaces the earlier one. That needs `--force` only if the file there isn't an archive, or
  can't be read to find out.
- If ARCHIVE already holds the new archive, or is missing, empty, a device or a standard stream, no backup is
  made, and the earlier one stays.
- If ARCHIVE is damaged and the earlier backup is sound, `pack` exits with 2 and changes nothing. Pack without
  `--backup` to keep that backup, or give `--force` to replace it. "Sound" means that the header, length and
  checksum are right, in either version of the format. To tell, `pack` may read both whole, but decodes neither.
- `e` and `e.kpk` share e.bak, so packing one with `--backup` loses the other's step back.
- If ARCHIVE is a link, the backup is named after the link, and holds the bytes that it led to.
- Two runs of `pack --backup` that reach one file take turns, whatever symbolic links they go through. A `pack`
  without `--backup` doesn't wait.
- If ARCHIVE can't be read, or either file may not be written or has no room, `pack` names that file, exits
  with 2 and leaves both as they were.
- If the disk fails once both have been written out, `pack` exits with 2 and adds which of them "may already
  have been replaced". Your previous entry is then in one of the two.

## What to cut

`costs` lists what each declaration of the file or of a player, and each comment, would save if it alone
were cut. `//` comments that stand alone on consecutive lines are one item. With
`--only comments --top 3 --limit 512`, it prints this and exits with 3:

    examples/harbour.kick:1-5: saves 82: // Harbour Town Dockers, entry for the s
    examples/harbour.kick:52-53: saves 31: /* Shoot if it's on, pass if it isn't, a
    examples/harbour.kick:114-114: saves 25: // Drop deeper when we are winning. TODO
    Now: 621 bytes, 109 over the limit.
    With all that is listed cut (3 of 13): 484 bytes, 28 to spare.

`--only` takes `comments`, `declarations` or `unused`. A `fn`, `const` or `let` is unused if no name outside
it refers to it, or is undeclared and spelled like it. Assigning to it counts, and a field's or an event's
name doesn't.

If more than `--top N` items qualify (20 unless it's given), it lists the N that the coder spends most on.
**That choice is an estimate:** an item that's left out may save more, since the first use of a word pays
for the later ones. The savings themselves are exact, and may be zero or negative. They don't add up, so
the last line gives the size with all of them cut. To get those sizes, cut as `costs` does:

- If only spaces and tabs precede and follow the item on its lines, delete those lines.
- Otherwise, if only spaces and tabs follow it on its line, delete it and those before it.
- Otherwise replace it with one space.

Keep any byte-order mark, and cut several items from the last to the first.

Each listed item takes about half as long as `pack`. So the top 20 take 0.5 s for the example, and a minute
for 3 MB. For a team of 20 MB, `--top 1` takes a minute and 465 MB.

## The language, Kick

    team "Rovers";
    const RANGE = 20;

    fn in_range(spot) {
        return distance(me.position, spot) < RANGE;  // in metres
    }

    player striker {
        on tick() {
            if me.has_ball and in_range(their_goal.center) { shoot(their_goal.center, 1.0); }
        }
    }

A file holds `team`, `const`, `let`, `fn`, `on` and `player` declarations, and a player holds more of
them. A block has `let`, `const`, `fn`, `if`/`else`, `while`, `for x in`, `return`, `break`, `continue`,
calls, assignments and inner blocks. A name is in scope from the end of its declaration, or a function
from its name, to the end of the block or player, and may hide any other. Comments are `//` and `/* */`.
A lone CR doesn't end a `//` comment, so in a file whose lines end that way, one takes the rest of the file.
The whole grammar is at the top of src/grammar.stet, and examples/harbour.kick is a full team.

## How it packs

| Part | Predicted from | In src/ |
|-|-|-|
| Each node | Its place in the grammar, its statement and call, and earlier code like it | codec, trail, repeats |
| Each name | What kind of declaration it refers to, and then which of those in scope | naming, lexicon |
| Comments, new names, literals | The letters and words before, ignoring case | spelling, alphabet |
| Spacing | The tokens on each side, open brackets, columns and the file's habits | spacing |

The predictions are mixed in channel.stet. All the models first learn from src/primer.kick, a sample team
that's built in, so a short entry doesn't start from nothing. container.stet describes the archive,
and versions.stet the versions of its format. `costs` is in costs.stet, with items, usage and cutting.

| Source | Bytes | Byte frequencies | bzip2 -9 | kickpack | Pack | Unpack |
|-|-:|-:|-:|-:|-:|-:|
| examples/harbour.kick | 4,471 | 2,523 | 1,639 | 621 | 0.07 s | 0.03 s |
| `generate --size 20000` | 20,132 | 12,835 | 4,511 | 2,382 | 0.09 s | 0.05 s |
| `generate --size 3000000` | 3,000,160 | 1,913,783 | 347,341 | 210,631 | 7 s | 3.5 s |

The times are on one core of a shared Xeon, and the largest took 120 MB. The example and the generator
have the same author as the primer, and generated teams are repetitive, so expect other people's code to
pack less tightly. Source that's hard to predict is slower too: 2 MB of names in random order takes 25 s.

At the default `--max-source`, a generated team takes 27 s to pack and 14 s to open, in 285 MB. Deep nesting
takes far more memory: 20 MB of nothing but brackets needs 2.9 GB. If you open other people's entries, set
the option to the largest source that you expect.

## What's proved, and what isn't

The exact round trip is proved stage by stage, but not as a whole. So it's also **checked on every run**:
`pack` unpacks its own archive and compares that with the source before it writes anything, which is why
it takes twice as long. If they differed, it would crash and leave your files alone.

### The round trip

| Stage | Proved | Where the proof stops |
|-|-|-|
| Parsing | No source crashes the parser. A tree's tokens and gaps are the whole source, a gap has only spacing and whole comments, and the grammar derives those tokens. | That every valid team is accepted is only tested. |
| Case | Any bytes come back from having their case folded, and each symbol from its nibbles. | |
| Scopes | The lexicon binds a name to its latest declaration in an open scope, and closing a scope uncovers what it hid. A used name is always in the pool that's coded for it. | That scopes open and close where the language says is only tested. |
| Encoding | The source that the encoder rebuilds from its choices, names, comments and spacing is exactly the one that was parsed. It never finds a tree garbled or a gap unknown, and always has a value to write. | The models' indexes and counts are checked at run time, so a slip there could still crash. |
| Arithmetic coder | Given the encoder's chances, the decoder reads back any series of bits, and accepts its end. | |
| Container | The source's size and code come out as they went in, and no input can crash the code that opens it. | |

What's missing is that the decoder's models work out the same chances, and so the same values, as the
encoder's did. Both run the same code. That they agree is checked on every run, and tested on sources
drawn from the whole grammar, on shadowed and undeclared names, on deep nesting and on megabytes.

### The other rules

These are proved, except where they say otherwise. Two gaps run through them:
- The proofs say what a command never does, and what's true when it succeeds. **That it goes ahead when it
  should is only tested:** that it takes good input up to `--max-source`, and replaces an output or an
  earlier backup when that's allowed.
- The wording of messages, and how numbers are printed, are only tested.

**Bad input**
- A syntax error's line and column point to the start of what it complains of: a token, or a stray byte,
  comment, string or number. That it's the *first* error in the source is only tested.
- An archive that's cut short anywhere, or has any one byte changed, is refused. If it's the first byte
  that's changed, `report` takes the file for a source, and it's only tested that this won't parse.

**Your files**
- `pack` saves only the archive of its input, and `unpack` writes only the source in its input. The last step
  of putting that source in a file is only tested.
- No command changes any file but the output that you named and its backup. It first checks that neither is
  the input.
- Without `--force`, `pack` replaces an ordinary file only if it's empty or begins with an archive's first
  byte, and `unpack` only if it's empty or holds the same source.
- Without `--force`, an empty source replaces an ordinary file only if that's empty or holds the same archive.

These rules, and those for backups, go by what a file held when the command looked. Whatever is saved there
between that look and the write can be lost, even with `--backup`. Nor do they protect a file that standard
output or standard error has been sent to, even if you name the stream, as /dev/stdout.

**Backups**
- `pack --backup` replaces ARCHIVE only after copying it, unless ARCHIVE is missing, empty, a device or a
  standard stream, or already holds the new archive. The backup's name, and that the copy has the same
  bytes, are only tested.
- The earlier backup is never replaced by an empty file, or by a copy of the new archive.
- The backup is never written to a device, or to ARCHIVE itself through a symbolic link. Without `--force`,
  it replaces only a file that's empty or begins with an archive's first byte.
- Without `--force`, a damaged archive never replaces a sound backup.
- The backup isn't touched until the new entry has been written out beside ARCHIVE, and synced.
- Without `--backup`, nothing is copied or locked.

**`--max-source`**
- No larger source is parsed, decoded or written by `unpack`. An archive that declares one is refused.
- Whatever an archive really holds, the source that's rebuilt never grows past the size that it declares.
  It isn't proved that time and memory stay in proportion to that size, and the archive itself is read
  whole, however large it is.

**Exit codes and the report**
- A command exits with 0 or 3 only once its output is written. For `pack`, that's the archive and not the
  report. `pack`, `report` and `costs` choose 3 exactly when the archive is over the limit.
- It exits with 1 exactly when it refuses its input. It exits with 2 only for a wrong command line, for a
  file that can't be used, or because the input is good but the output or its backup needs `--force`.
- The report says that there are bytes to spare exactly when the archive is within the limit that you gave.
- The packed sizes of its parts add up to the archive's size. How they're split is only tested.

**`costs`**
- Each size and saving is what `pack` gives for the source after that cut. The last line says that there are
  bytes to spare exactly when its size is within the limit that you gave.
- With `--top N`, it lists N items, or all that it finds if that's fewer, and runs the encoder at most N + 3
  times. Finding, choosing and ordering the items are only tested.
- Cutting one item takes nothing else but spacing, and never runs its neighbours together. That what's left
  parses is checked on every run. It's only tested that cuts, alone or together, follow the three rules under
  "What to cut" and leave every other token and comment as it was.
- A `fn`, `const` or `let` is marked unused exactly as "What to cut" says, given what each name refers to.
  Finding what names refer to is only tested, and so is that cutting what's unused doesn't change it.

### Only tested

- Archives of version 1 still open, and the same source still packs to the same bytes of version 2.
  test/format.sh has an archive for each size of the models' table, and test/large.sh a checksum for 3 MB.
- The sizes and times achieved, and that packing doesn't get worse as a source goes on (test/steady.sh).
- Output is saved whole or not at all.
- After a crash or a failing disk during `pack --backup`, the previous entry is whole in ARCHIVE or in the
  backup.
- Without room or the right to write, `pack --backup` changes neither file. Whichever call to the disk fails,
  it names just the files that it has replaced.
- Two runs of `pack --backup` at once leave what they would one after the other. That holds through
  symbolic links too, so long as the folders that the files are really in can be locked.
- Devices and pipes need no `--force` (test/run.sh), and an endless source is refused (test/max_source.sh).
- Forged contents with a valid checksum don't crash the decoder.

Damage to several bytes is left to a CRC-32, which misses about one case in four billion. It's no defence
against deliberate changes.
