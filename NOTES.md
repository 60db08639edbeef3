# Notes

## Open questions about the spec
None.

## Rules that must always hold
1. Unpacking gives me back my file exactly, with every comment and blank line, even where names are
   shadowed or undeclared.
2. Source that won't parse is turned away with the line and column of the error.
3. A truncated or damaged archive is refused, and never unpacked into something else.
4. I'm told that my entry fits only if the archive really is within the limit, and the report accounts
   for every one of its bytes.
5. An output is saved whole or not at all, and no command takes its own input as its output file. My files
   stay as they were if a source or an archive is refused, and so do my entry and its backup if `pack` is
   refused, has no room, or may not write a file. The exception is a failure after the backup has been
   replaced. That counts as a late one, even if the disk says that it's full: nothing is put back, and the
   message names what may have been replaced.
6. A generated team packs clearly smaller than coding by byte frequencies would make it, and a few
   megabytes take seconds.
7. An archive that I packed with an earlier build still opens.
8. The end of a long source packs about as well as its start, even if it's hard to predict.
9. Without `--force`, `pack` never replaces a file that holds anything but an archive, or a sound backup with
   a damaged archive. Nor does `unpack`, or `pack` with a source of no bytes, change what an ordinary,
   non-empty file holds.
10. No command parses, decodes or writes a source larger than `--max-source`, whatever an archive declares
    or really holds.
11. Every size and saving that `costs` gives is exactly what `pack` gives after that cut, so I'm never told
    that a cut fits when it doesn't.
12. A cut leaves a source that parses, with every other token and comment as it was.
13. Cutting what's marked unused never changes what a remaining name refers to, by README.md's rule of scope.
14. `costs` writes no file, and takes no longer than N + 2 runs of `pack`, however many items there are.
15. Whenever `pack --backup` changes an ordinary file at ARCHIVE that wasn't empty, the backup then holds its
    old contents, byte for byte.
16. Two runs of `pack --backup` that reach one file, through whatever symbolic links, leave what they would one
    after the other. The exception is a folder that can't be locked, which is used without a lock. A `pack`
    without `--backup` waits for no lock.

## Other rules
### Sources and archives
- Comments and strings may hold any bytes, valid UTF-8 or not. Names are ASCII letters, digits and `_`.
  A byte-order mark is allowed at the start of a file, and is kept.
- A string ends on its own line, and `\` escapes the next byte. `/* */` comments don't nest.
- Only syntax is checked. Undeclared names, wrong argument counts and assignments to constants all pack.
- Only the first syntax error is reported. Its column counts characters, with a tab as one, and a line
  ends at LF.
- There's no limit on nesting, whatever memory it takes, since old archives must open.
- `pack` writes version 2 of the format, and an archive of any version but 1 or 2 is refused. The grammar,
  the models and the primer are all part of the format.
- `report` refuses an empty file as a truncated archive. `pack` takes it as an empty source.
- `generate` has no `--max-source`, and prints a team of whatever `--size` is asked for.

### The report
- `--limit` has no default. It's compared with the whole archive, header and checksum included.
- The size by byte frequencies is that of an ideal code, with nothing added for its table.

### Outputs
- An output named /dev/stdout, /dev/stderr, /dev/fd/1 or /dev/fd/2 is that stream, and needs no `--force`
  even if it has been sent to a file. Any other name for that file is checked as usual.
- An empty output is replaced even if it can't be read.
- Only `pack --backup` says what a late failure may have replaced. If the last sync fails in `unpack` or a
  plain `pack`, that exits with 2 though the output has been replaced.
- `unpack` can write to a named pipe. `pack` refuses one with exit code 2, but takes /dev/stdout.
- A source of only spacing, comments or a byte-order mark isn't empty. If an empty source is refused, that's
  said before anything else that's wrong with what ARCHIVE or its backup holds.

### Backups
- `--backup` doesn't stand in for `--force` when ARCHIVE isn't an archive.
- Replacing a `.bak` file that isn't an archive needs `--force`, even if `--force --backup` made it.
- When a backup is due, `pack` exits with 2, even with `--force`, if the backup is the source (rule 5), or if
  it isn't an ordinary file or a symbolic link makes it the same file as ARCHIVE (rule 15). Any other link
  at its name is followed. When none is due, nothing at its name is refused or changed.
- An archive of an unknown version counts as damaged for rule 9. One whose contents don't decode counts as
  sound, if its header, length and checksum are right.
- Only a lower-case `.kpk` is replaced, so `entry.KPK` is kept as `entry.KPK.bak`.
- A new backup gets ARCHIVE's permissions, less the umask. One that's replaced keeps its own.
- `pack --backup` writes both files in full before it replaces either, so it needs room for both at once. It
  replaces the backup first.
- `pack --backup` takes its turn by locking the folders that ARCHIVE and its backup are really in, so it waits
  for any program's lock on either.

### `costs`
- It takes only a source, so it refuses an archive as one that won't parse.
- `--top 0` lists nothing. Of items that the coder spends the same on, the earliest is chosen.
- A CR with no LF after it is neither a blank nor the end of a line.
- In a label, the control characters are U+0000 to U+001F and U+007F to U+009F. The file's name is
  printed as it was typed.
- A built-in name counts as undeclared when it decides what's unused, so a `fn shoot` isn't marked if
  `shoot` is called above it.
