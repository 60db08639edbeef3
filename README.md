# kickpack

Packs a robot-football team's program to fit a contest's size limit, and keeps every comment. It parses
the source, and codes the syntax tree with an adaptive arithmetic coder. Unpacking gives back the same
bytes.

    stet build -o tmp/kickpack

    tmp/kickpack pack examples/harbour.kick tmp/entry.kpk --limit 1024
    tmp/kickpack unpack tmp/entry.kpk tmp/restored.kick    # with no second file, it prints
    tmp/kickpack report tmp/entry.kpk --limit 1024         # takes a source too, and saves nothing
    tmp/kickpack generate --seed 7 --size 20000 > tmp/team.kick

`report` prints this, and so does `pack`, on standard error:

    part       source  packed   share  bits/byte
    syntax        694      83   13.4%       0.96
    names       1,412     183   29.5%       1.04
    literals      146      49    7.9%       2.68
    comments      996     276   44.4%       2.22
    spacing     1,223      20    3.2%       0.13
    container       0      10    1.6%          -
    total       4,471     621  100.0%       1.11

    Coding by byte frequencies would take 2,523 bytes.
    The entry fits, with 403 bytes to spare.

| Exit code | Meaning |
|-|-|
| 0 | Done, and within the limit if there is one |
| 1 | The source won't parse, as in ``bad.kick:2:11: expected `)`, but found `;` ``, or the archive is refused |
| 2 | The command line is wrong, or a file can't be read or written |
| 3 | The entry is over the limit. `pack` still writes it |

## The language, Kick

    team "Rovers";
    const RANGE = 20;

    fn in_range(spot) {
        return distance(me.position, spot) < RANGE;  // in metres
    }

    player striker {
        on tick() {
            if me.has_ball and in_range(their_goal.center) { shoot(their_goal.center, 1.0); }
        }
    }

A file holds `team`, `const`, `let`, `fn`, `on` and `player` declarations, and a player holds more of
them. A block has `let`, `const`, `fn`, `if`/`else`, `while`, `for x in`, `return`, `break`, `continue`,
calls, assignments and inner blocks. A name is in scope from the end of its declaration, or a function
from its name, to the end of the block or player, and may hide any other. Comments are `//` and `/* */`.
The whole grammar is at the top of src/grammar.stet, and examples/harbour.kick is a full team.

## How it packs

| Part | Predicted from | In src/ |
|-|-|-|
| Each node | Its place in the grammar, its statement and call, and earlier code like it | codec, trail, repeats |
| Each name | What kind of declaration it refers to, and then which of those in scope | naming, lexicon |
| Comments, new names, literals | The letters and words before, ignoring case | spelling, alphabet |
| Spacing | The tokens on each side, open brackets, columns and the file's habits | spacing |

The predictions are mixed in channel.stet. All the models first learn from src/primer.kick, a sample team
that's built in, so a short entry doesn't start from nothing. container.stet describes the archive.

| Source | Bytes | Byte frequencies | bzip2 -9 | kickpack | Pack | Unpack |
|-|-:|-:|-:|-:|-:|-:|
| examples/harbour.kick | 4,471 | 2,523 | 1,639 | 621 | 0.07 s | 0.03 s |
| `generate --size 20000` | 20,132 | 12,835 | 4,511 | 2,382 | 0.09 s | 0.05 s |
| `generate --size 3000000` | 3,000,160 | 1,913,783 | 347,341 | 210,631 | 7 s | 3.5 s |

The times are on one core of a shared Xeon, and the largest took 120 MB. The example and the generator
have the same author as the primer, and generated teams are repetitive, so expect other people's code to
pack less tightly.

## What's proved, and what isn't

Proved:
- An archive that's cut short anywhere, or has any one byte changed, is refused. Whatever is sealed in the
  container opens to the same bytes, and no input can crash the code that opens it.
- `pack` and `unpack` write their output only after packing or unpacking has succeeded.
- The verdict is "fits" exactly when the archive is within the limit, and the packed sizes of the report's
  parts add up to the archive's size. How they're split and printed is only tested.

Checked on every run: `pack` unpacks its own archive and compares that with the source before it writes
anything, which is why it takes twice as long.

Only tested:
- Every source that parses can be packed: sources drawn from the whole grammar, shadowed and undeclared
  names, deep nesting and megabytes of input.
- The places of syntax errors, the sizes achieved, and that output is saved whole or not at all and never
  over the input.
- Forged contents with a valid checksum don't crash the decoder.

Damage to several bytes is left to a CRC-32, which misses about one case in four billion. It's no defence
against deliberate changes.
