# Reviews

Both bugs below have since been fixed, and so have gaps 1, 2, 11 and 14. For gap 12, `pack --backup` now says what
it may have replaced.

## 2027-01-06, of commit 5017cc4

One bug was found. It takes two runs at once and a link, so few users will meet it.

### Bug: two runs of `pack --backup` lose an entry, if one goes through a link in another folder

In an empty folder:

    for i in 0 1 2; do echo "let a = $i;" > $i.kick; done
    mkdir sub; ln -s ../e.kpk sub/e.kpk
    kickpack pack 0.kick e.kpk
    kickpack pack 1.kick e.kpk --backup & kickpack pack 2.kick sub/e.kpk --backup; wait

**The right answer:** the run that saves second keeps the other's entry in its backup, so e.kpk, e.bak and
sub/e.bak hold all three entries. Rule 15 in NOTES.md says that the backup holds what was replaced, and
README.md that two such runs "leave what they would one after the other". The ticket allows ARCHIVE to be a
link. NOTES.md describes the lock only for names in one folder, but neither rule makes that exception.

**What it did:** in 70 of 200 tries, both runs exited with 0, both backups held 0.kick's archive, and one of
the two new entries was in no file. With the same name for both runs, none of 200 tries lost anything.

### Known gaps that could hurt a user, for the owner to decide

README.md or NOTES.md allows each of these, so none is counted as a bug. All were seen.

1. **A failed pipe replaces the entry with an empty one, which "fits".** With a truncated cut.kpk,
   `kickpack unpack cut.kpk | kickpack pack /dev/stdin e.kpk --limit 512` leaves a 9-byte e.kpk, "with 503
   bytes to spare". `unpack` does print its error.
2. **A failed `pack --backup` loses the step back.** With room for the backup but not for the new entry
   (`ulimit -f 1`, with SIGXFSZ ignored), it exits with 2 and leaves ARCHIVE alone. But the earlier backup is
   gone, and the message doesn't say so.
3. **`costs` can call a function unused that its author means to call.** It marks the second `aim` here, since
   the call above it refers to the first:
   `fn aim() { return 1; } player p { on tick() { aim(); } fn aim() { return 2; } }`.
4. **A plain `pack` beside a `pack --backup` can be lost,** with no link: 41 of 200 tries, with both exiting with 0.
5. **`--max-source` doesn't protect a judge from a large file.** With `--max-source 1000`, `unpack` took 2.9 GB
   of memory to say that 3 GB of zeros isn't an archive. So did `report`, on an archive padded to that size.
   `unpack /dev/zero` was still reading when it was stopped after 20 s.
6. **Any file that begins with the byte 0xfb is replaced without `--force`,** such as Latin-1 text that starts with `û`.
7. **A standard stream can spoil an archive, with exit code 0.** `unpack e.kpk >> e.kpk` does, and so does
   `pack a.kick /dev/stderr 2> e.kpk`, which adds the report to it. `unpack` refuses both results.
8. **`pack --backup` waits for any program's lock on the folder.** Under `flock . kickpack pack …`, it said
   that it was waiting, and still was after 30 s.
9. **`costs --top` can leave out the best cut.** Of a long comment, its copy and a short one, `--top 1` listed
   the first, which saves 5 bytes, and not the last, which saves 14.
10. **Hard source is slow.** 3 MB of one-letter names in random order took 36 s, against 6 s for a generated team.

### Tried, with nothing wrong

- 1,263 random sources with shadowed and undeclared names, byte-order marks, mixed line ends, invalid UTF-8,
  and comments and strings that look like code. All came back exactly. For 8,701 items in them, the lines,
  order, unused marks, savings and totals of `costs` matched a separate model of the rules and real runs of `pack`.
- Sixteen kinds of 3 MB source, from random bytes and tables of numbers to one team repeated. None packed its
  end worse than its start. Also an empty source, one of exactly 20,000,000 bytes and one a byte longer, a
  million nested brackets, 200,000 nested players, 500,000 comments on a line, and 100 seeds of `generate`.
- The example's archive cut at every length from either end, changed at every byte, and joined to itself.
  Those, and 1,500 forged archives with good checksums, were all refused with exit code 1.
- The places of syntax errors, the extremes of `--max-source`, large `--top` and `--limit`, 30 odd names for
  `--backup`, other names for the streams, a full or closed output, and `pack` piped into `unpack`.

Not tried: files that the user may not read or write, since the review ran as root, and power cuts.

## 2027-01-06, a second review, of commit 77dd95f

One new bug was found. It takes a player with the same name as a function, a constant or a variable. The code
hasn't changed since the first review, so that one's bug is still open.

### Bug: `costs` marks a function unused, though a player of the same name calls it

With this in t.kick, run `kickpack costs t.kick --only unused --limit 16`:

    fn striker() { shoot(their_goal.center, 1.0); }
    player striker { on tick() { striker(); } }

**The right answer:** nothing is listed. README.md says that "a name is in scope from the end of its
declaration, or a function from its name". The player's declaration hasn't ended at the call, so the call refers
to the function. Cutting the function leaves the call undeclared, which rule 13 in NOTES.md forbids.

**What it did:** it said that the entry would fit without the only code that the player runs.

    t.kick:1-1: saves 6: unused fn striker
    Now: 20 bytes, 4 over the limit.
    With all that is listed cut (1 of 1): 14 bytes, 2 to spare.

It also marks the function if the two lines are swapped, and the constant in
`const keeper = 1; player keeper { on tick() { say(keeper); } }`. With the player renamed `nine`, it lists nothing.

### More gaps that could hurt a user, for the owner to decide

None is counted as a bug. All were seen, the first two by making one system call fail under `strace`.

11. **A write-protected entry loses its backup.** If ARCHIVE may not be written, `pack --backup` exits with 2 and
    "access is denied", but has already replaced the earlier backup. So gap 2 doesn't need a full disk.
12. **Exit code 2 doesn't always mean that the output is as it was.** If the last sync of the folder fails,
    `pack --backup` and `unpack --force` name the output and exit with 2, though they have replaced it.
13. **A private entry can be copied into a backup that anyone may read.** With e.kpk at mode 600 and an earlier
    e.bak at 644, the new backup is still 644.
14. **A damaged entry replaces a sound backup, with no warning.** With e.kpk cut to 5 bytes, `pack --backup`
    exits with 0 and leaves an e.bak that won't unpack.
15. **`e` and `e.kpk` share e.bak,** so packing one with `--backup` loses the other's step back.
16. **If lines end in a lone CR, a `//` comment takes the rest of the file.** So
    `// Rovers\rteam "Rovers";\ron tick() { shoot( }\r` packs with no syntax error, and `costs` offers the whole
    team as one comment to cut.

### Tried, with nothing wrong

- 1,404 runs of `pack` and `unpack` with an error, an interrupt or a kill at each file operation in turn. No output
  was left partly written, the previous entry was always in ARCHIVE or its backup, and no failure got past the
  checks that protect a source. Some runs left a hidden temporary file.
- Four sources packed to the same bytes in the development, ordinary and release builds, and in the build from
  before `--backup`. The archives opened on valgrind's emulated processor. The version 1 archives that commit
  690e7e0 made of them still open.
- Twelve kinds of source up to 20 MB, such as tables of weights, maps and ever-new names. The last 12 MB packed
  within 5% of the rate near the start, or better. A team after 3 MB of any of them cost at most 4% more than alone.
- The reports of 300 generated teams, against a separate count of each part's source bytes and of the size by
  byte frequencies, with the limit at the archive's size and a byte under. All beat byte frequencies, by 30% or
  more, except at `--size 0`, where a team is one line.
- `costs` took less than N + 2 runs of `pack` on ten awkward sources of about 1 MB.
- A source replaced while it's being packed. Names with `..` after a linked folder, with `/./` or a final slash,
  and of 255 bytes. Hard links, links that dangle or loop, other descriptors, and closed standard streams.

Not tried: a real user's permissions, since this review also ran as root, power cuts, and ARM processors.
