# Notes

## Open questions about the spec
- **Is a built-in name "undeclared", when `costs` decides what's unused?** I took it that it is, since the
  source doesn't declare it. So a `fn shoot` isn't marked unused if `shoot` is called above it, though that
  call may mean the contest's own. The other reading could tell someone to cut a function that they call.

## Rules that must always hold
1. Unpacking gives me back my file exactly, with every comment and blank line, even where names are
   shadowed or undeclared.
2. Source that won't parse is turned away with the line and column of the error.
3. A truncated or damaged archive is refused, and never unpacked into something else.
4. I'm told that my entry fits only if the archive really is within the limit, and the report accounts
   for every one of its bytes.
5. A refused source or archive leaves my files as they were, an output is saved whole or not at all, and
   no command takes its own input as its output file.
6. A generated team packs clearly smaller than coding by byte frequencies would make it, and a few
   megabytes take seconds.
7. An archive that I packed with an earlier build still opens.
8. The end of a long source packs about as well as its start, even if it's hard to predict.
9. Without `--force`, `pack` never replaces a file that holds anything but an archive, and `unpack` never
   changes what an existing, non-empty file holds.
10. No command parses, decodes or writes a source larger than `--max-source`, whatever an archive declares
    or really holds.
11. Every size and saving that `costs` gives is exactly what `pack` gives after that cut, so I'm never told
    that a cut fits when it doesn't.
12. A cut leaves a source that parses, with every other token and comment as it was.
13. Cutting what's marked unused never changes what any remaining name refers to.
14. `costs` writes no file, and takes no longer than N + 2 runs of `pack`, however many items there are.

## Other rules
- `--limit` has no default. It's compared with the whole archive, header and checksum included.
- An entry that's over the limit is still written, and the command says so and exits with 3.
- No command checks where its standard output has been sent, so `unpack entry.kpk >> entry.kpk` spoils
  its input.
- `generate` has no `--max-source`, and prints a team of whatever `--size` is asked for.
- An output named /dev/stdout, /dev/stderr, /dev/fd/1 or /dev/fd/2 is that stream, and needs no `--force`
  even if it has been sent to a file. Any other name for that file is checked as usual.
- An empty output is replaced even if it can't be read.
- `unpack` can write to a named pipe. `pack` refuses one with exit code 2, but takes /dev/stdout.
- `report` refuses an empty file as a truncated archive. `pack` takes it as an empty source.
- Comments and strings may hold any bytes, valid UTF-8 or not. Names are ASCII letters, digits and `_`.
  A byte-order mark is allowed at the start of a file, and is kept.
- A string ends on its own line, and `\` escapes the next byte. `/* */` comments don't nest.
- Only syntax is checked. Undeclared names, wrong argument counts and assignments to constants all pack.
- Only the first syntax error is reported. Its column counts characters, with a tab as one, and a line
  ends at LF.
- The size by byte frequencies is that of an ideal code, with nothing added for its table.
- `pack` writes version 2 of the format. Version 1 still opens, and any other is refused. The grammar, the
  models and the primer are all part of the format.
- There's no limit on nesting, whatever memory it takes, since old archives must open. The owner has
  settled that.
- `costs` takes only a source, so it refuses an archive as one that won't parse.
- `costs --top 0` lists nothing. Of items that the coder spends the same on, the earliest is chosen.
- For `costs`, a CR with no LF after it is neither a blank nor the end of a line.
- In a label, the control characters are U+0000 to U+001F and U+007F to U+009F. The file's name is
  printed as it was typed.
