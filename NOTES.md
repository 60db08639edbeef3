# Notes

## Open questions about the spec
None.

## Rules that must always hold
1. Unpacking gives me back my file exactly, with every comment and blank line, even where names are
   shadowed or undeclared.
2. Source that won't parse is turned away with the line and column of the error.
3. A truncated or damaged archive is refused, and never unpacked into something else.
4. I'm told that my entry fits only if the archive really is within the limit, and the report accounts
   for every one of its bytes.
5. A refused source or archive leaves my files as they were, an output is saved whole or not at all, and
   no command takes its own input as its output file.
6. A generated team packs clearly smaller than coding by byte frequencies would make it, and a few
   megabytes take seconds.
7. An archive that I packed with an earlier build still opens.
8. The end of a long source packs about as well as its start, even if it's hard to predict.
9. Without `--force`, `pack` never replaces a file that holds anything but an archive, and `unpack` never
   changes what an existing, non-empty file holds.
10. No command parses, decodes or writes a source larger than `--max-source`, whatever an archive declares
    or really holds.
11. Every size and saving that `costs` gives is exactly what `pack` gives after that cut, so I'm never told
    that a cut fits when it doesn't.
12. A cut leaves a source that parses, with every other token and comment as it was.
13. Cutting what's marked unused never changes what a remaining name refers to, by README.md's rule of scope.
14. `costs` writes no file, and takes no longer than N + 2 runs of `pack`, however many items there are.
15. Whenever `pack --backup` changes an ordinary file at ARCHIVE that wasn't empty, the backup then holds its
    old contents, byte for byte.
16. Without `--backup`, `pack` does just what it did before there was one, except for rule 17.
17. Without `--force`, a source of no bytes never changes an ordinary, non-empty file at ARCHIVE.
18. When `pack` is refused, has no room, or may not write a file, my entry and its backup stay as they were.
19. Without `--force`, a damaged archive never replaces a sound backup.
20. Two runs of `pack --backup` that reach one file, through whatever symbolic links, leave what they would one
    after the other. A `pack` without `--backup` waits for no lock.

## Other rules
- `--limit` has no default. It's compared with the whole archive, header and checksum included.
- An entry that's over the limit is still written, and the command says so and exits with 3.
- No command checks where its standard output has been sent, so `unpack entry.kpk >> entry.kpk` spoils
  its input.
- `generate` has no `--max-source`, and prints a team of whatever `--size` is asked for.
- An output named /dev/stdout, /dev/stderr, /dev/fd/1 or /dev/fd/2 is that stream, and needs no `--force`
  even if it has been sent to a file. Any other name for that file is checked as usual.
- An empty output is replaced even if it can't be read.
- `unpack` can write to a named pipe. `pack` refuses one with exit code 2, but takes /dev/stdout.
- `report` refuses an empty file as a truncated archive. `pack` takes it as an empty source.
- A source of only spacing, comments or a byte-order mark isn't empty. If an empty source is refused, that's
  said before anything else that's wrong with what ARCHIVE or its backup holds.
- Comments and strings may hold any bytes, valid UTF-8 or not. Names are ASCII letters, digits and `_`.
  A byte-order mark is allowed at the start of a file, and is kept.
- A string ends on its own line, and `\` escapes the next byte. `/* */` comments don't nest.
- Only syntax is checked. Undeclared names, wrong argument counts and assignments to constants all pack.
- Only the first syntax error is reported. Its column counts characters, with a tab as one, and a line
  ends at LF.
- The size by byte frequencies is that of an ideal code, with nothing added for its table.
- `pack` writes version 2 of the format. Version 1 still opens, and any other is refused. The grammar, the
  models and the primer are all part of the format.
- There's no limit on nesting, whatever memory it takes, since old archives must open. The owner has
  settled that.
- `costs` takes only a source, so it refuses an archive as one that won't parse.
- `costs --top 0` lists nothing. Of items that the coder spends the same on, the earliest is chosen.
- For `costs`, a CR with no LF after it is neither a blank nor the end of a line.
- In a label, the control characters are U+0000 to U+001F and U+007F to U+009F. The file's name is
  printed as it was typed.
- A built-in name counts as undeclared when `costs` decides what's unused, so a `fn shoot` isn't marked if
  `shoot` is called above it. The owner has settled that.
- `--backup` doesn't stand in for `--force` when ARCHIVE isn't an archive.
- Replacing a `.bak` file that isn't an archive needs `--force`, even if `--force --backup` made it. The owner
  has settled that.
- When a backup is due, `pack` exits with 2, even with `--force`, if the backup is the source (rule 5), or if
  it isn't an ordinary file or a symbolic link makes it the same file as ARCHIVE (rule 15). Any other link
  at its name is followed. When none is due, nothing at its name is refused or changed.
- An archive of an unknown version counts as damaged for rule 19. One whose contents don't decode counts as
  sound, if its header, length and checksum are right.
- Only a lower-case `.kpk` is replaced, so `entry.KPK` is kept as `entry.KPK.bak`.
- A new backup gets ARCHIVE's permissions, less the umask. One that's replaced keeps its own.
- `pack --backup` writes both files in full before it replaces either, so it needs room for both at once. It
  replaces the backup first. Any failure from then on counts as a late one, even if the disk says that it's
  full: nothing is put back, and the message names what was replaced.
- `pack --backup` takes its turn by locking the folders that ARCHIVE and its backup are really in, so it waits
  for any program's lock on either. If one can't be locked, it goes ahead without.
