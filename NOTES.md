# Notes

## Open questions about the spec
- **What is the contest's size limit?** The spec gives no number, so there's no default. The entrant
  passes `--limit BYTES`, and it's compared with the whole archive, header and checksum included.
- **Should an entry that's over the limit still be written?** It is, so that the entrant can keep
  working with it, but the command says so and exits with 3.

## Rules that must always hold
1. Unpacking gives me back my file exactly, with every comment and blank line, even where names are
   shadowed or undeclared.
2. Source that won't parse is turned away with the line and column of the error.
3. A truncated or damaged archive is refused, and never unpacked into something else.
4. I'm told that my entry fits only if the archive really is within the limit, and the report accounts
   for every one of its bytes.
5. A command that fails leaves my files as they were, and no command overwrites its own input.
6. A generated team packs clearly smaller than coding by byte frequencies would make it, and a few
   megabytes take seconds.
