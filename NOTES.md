# Notes

## Open questions
None.

## Rules that must always hold
1. No card number on a finished line is left readable after a pass, escaped or not, wherever the
   reads fall, even inside an escape or a `%20`.
2. Only the leading digits of card numbers change. A log keeps its length and every other byte,
   including what a service appends meanwhile.
3. No digit is overwritten until its position is safely in the journal, so the next pass finishes
   whatever a kill or a blackout left half-masked, and keeps its `%20`s.
4. An old journal never damages a log that has since been rotated or rewritten.
5. The journal and the report never give away a masked digit.
6. An unfinished last line is left alone until it's finished.
7. Each number is counted once in its file's total, however often a pass is cut short.

## Other rules
- Only digits bound a number, so one that touches letters, as in `%B4111111111111111^`, is masked.
  A run of 20 or more digits isn't searched, apart from what follows an escape at its start.
- An escape's hex digits may be in either case, but its `x` or `u` is in lower case. What comes
  before it doesn't matter.
- An escape's digits may also be the first of a number, as in `%4111111111111111%`. If the digits
  pass both with and without them, as in `%264111111111111111`, the two numbers overlap.
- The digits of a `%20` between two groups don't count in a number's length or its Luhn test. They
  stay as they are, unless another likely number starts with them.
- Where likely numbers overlap in a row of groups, all of them are masked, even if that takes the
  real card's last four, and they count as one.
- Numbers are only found in ASCII digits.
- A gzip, zstd, lz4, xz, bzip2 or zip file is known by its first bytes, and so is UTF-16, by FF FE
  or FE FF. Each is left untouched and refused with exit code 1, even if the journal has numbers for
  it. Any other file is taken for text.
- A log counts as only having grown if the first and last 4 KB that were scrubbed are as they were.
  Otherwise it's read from its top, and its total starts again, as a copy's does.
- Journaled numbers are finished in any named file that has their piece at the same place, byte for
  byte apart from the hidden digits. They're finished even if a truncation has since taken their
  line's newline.
- If that masks numbers above the file's bookmark, as it may in a copy of a log that was being
  rescanned, the file is read from its top, and keeps its total.
- Once they're finished in the log itself, their positions are kept until a pass gets through every
  named file that's there. A copy made while they were half-masked has to be named by then.
- Finishing numbers in a copy only ends the warning once the log itself has been named too. If that
  log is gone, was moved to another disk, or was renamed while a restart renumbered the disks, it
  takes `--forget`.
- A link on the command line is followed. Anything but a regular file is refused.
- A card number in a log's name or a wrong option is masked in the report, the errors and the
  journal, even in a name that an earlier version saved there. The file isn't renamed.
- A damaged journal stops every pass until someone restores or removes it. A journal from before
  there was a checksum is still read, with only its form checked, and is saved again with one.
- A log's bookmark, of about 100 bytes, stays in the journal until another log takes its path. So
  a rotated log keeps its total only if it's named in the first pass after that. The bookmark stays
  longer if its log has unfinished numbers, or while a named file is there but fails.
