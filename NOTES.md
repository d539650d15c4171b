# Notes

## Rules that must always hold
README.md gives the known exceptions, mostly under Limits.

1. No likely number on a finished line is left readable after a successful pass, escaped or not,
   unless that pass's rules spare it. That holds whatever rules came before, and wherever the reads
   fall, even inside an escape, a `%20` or a field's name.
2. Only the leading digits of likely numbers that aren't spared change, so a spared one changes only
   where it overlaps one of those. A log keeps its length and every other byte, including what a
   service appends meanwhile, and an unfinished last line is left alone until it's finished.
3. No digit is overwritten until its position is safely in the journal, so the next pass finishes
   whatever a kill or a blackout left half-masked, and keeps its `%20`s, even if the rules now spare
   it.
4. An old journal never damages a log that has since been rotated or rewritten.
5. A log is never taken for scrubbed because of what a pass did in another file, unless the two
   had one inode number and no time of creation tells them apart.
6. Each number is counted once in its file's total, however often a pass is cut short.
7. The state folder, the report and the errors never give away a masked digit, of a log's text or of
   its name, not even by a digest. Names and errors are masked whatever the policy spares, and no
   line of `--show` has a leading digit of any likely number, spared or not, even in a dry run.
8. A pass touches nothing if its policy is bad, or if its rules aren't those in force and it has no
   `--rescan`.
9. A dry run changes no file, and otherwise prints and exits as the real pass would.
10. `--show` only adds its lines, and they're the same wherever the reads fall. The logs, the state
    folder, the counts and the exit code are as they'd be without it.

## Other rules
### Numbers
- An escape's hex digits may be in either case, but its `x` or `u` is in lower case, and what comes
  before it doesn't matter. Its digits may also be the first of a number, as in
  `%4111111111111111%`. If the digits pass both with and without them, as in `%264111111111111111`,
  the two numbers overlap.
- The digits of a `%20` between two groups don't count in a number's length or its Luhn test. They
  stay as they are, unless another likely number starts with them.
- Likely numbers that overlap are all masked unless they're spared, even if that takes the real
  card's last four, and they count as one. That one is only counted as spared if it overlaps no
  masked number, so `--show` gives its line to the masked one, even if the spared one starts first.

### Logs and their bookmarks
- Anything but a regular file is refused.
- A file with a card number in its name isn't renamed.
- A log counts as only having grown if the first and last 4 KB that were scrubbed are as they were.
  Otherwise it's read from its top, and its total starts again, as a copy's does.
- A pass waits for a log to be 20 ms old, so that no later file can get both its inode and its time
  of creation.
- A log's bookmark, of about 100 bytes, stays in the journal until another log takes its inode or
  its path. So a rotated log keeps its total only if it's named in the first pass after that. A
  taken path doesn't end the bookmark while its log has unfinished numbers, or while a named file is
  there but fails. Nor does it ever if the path has a masked number or a `*` in it, since the
  journal can't tell such paths apart.

### Half-masked numbers
- Journaled numbers are finished in any named file that has their piece at the same place, byte for
  byte apart from the hidden digits, even if a truncation has since taken their line's newline. If
  that masks numbers above the file's bookmark, as it may in a copy of a log that was being
  rescanned, the file is read from its top, and keeps its total.
- Once they're finished in the log itself, their positions are kept for its copies until a pass gets
  through every named file that's there, which one that refuses a file hasn't.
- Finishing numbers in a copy only ends the warning once the log itself has been named too. If that
  log is gone, was moved to another disk, or was renamed while a restart renumbered the disks, it
  takes `--forget`.
- A piece that's resumed isn't searched again under the same rules, so what it spared isn't
  reported.

### The state folder
- A damaged journal stops every pass until someone restores or removes it. A journal from before
  there was a checksum has only its form checked, and is saved again with one.
- A state folder is new until it has a journal. Rules come into force before any log is opened, so
  they do even if every log fails. The journal keeps only a digest of them, since a prefix is part
  of a card.
- A dry run takes the state folder's lock, if there is a folder, so it keeps other passes out.

### Policies
- A policy's comment may be indented, but can't follow a rule on its line. The file may have CR LF
  and a UTF-8 mark. A length is written as just its two digits.
- It's no change of rules to repeat one, to reorder an issuer's lengths or spread them over several
  lines, or to write the same range another way, as `4`, `4-4` and `40-49` do.
- A log that was scrubbed under other rules is read from its top in each pass, until one gets to its
  end. If the old rules come back before the log is named, it goes on from its bookmark.
- A number is judged by the text before it, as that was when the scan began. So a field's name that
  overlaps a likely number may stop or start matching once that number is masked.

### What's printed
- For `--show`, only LF ends a line, and printable ASCII runs from the space to `~`. A log that's
  named twice gets up to N lines of each kind both times.
- Nothing is printed until the pass is over and saved. So a reader that stops early, such as `head`,
  can't cut a pass short, though the program may then exit with 141 before it prints its warnings.
