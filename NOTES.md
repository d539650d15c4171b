# Notes

## Open questions
- **Do the logs hold escaped or URL-encoded text?** A card that touches another digit isn't found,
  and escapes often end in one. So `%224111111111111111%22`, `%204111111111111111` and
  `\u00224111111111111111` stay readable, with exit code 0. So does a card at the end of a line that
  a blackout tore, if the next line's date runs into it. Nor is `4111+1111+1111+1111` found, or one
  with dots, or one in groups of 6 and 13. Each could be added, and would mask more that isn't a
  card.
- **Should the first digit count too?** The spec picks numbers by length, separators and the Luhn
  digit alone, so that's what is done. About one in ten other numbers of 13 to 19 digits passes that
  test, such as a timestamp in milliseconds, an order id or a long decimal fraction, and masking
  can't be undone. Asking for an issuer's prefix would spare most timestamps.
- **What about a last line that's never finished,** as in a log whose service died and which was
  then rotated? It waits for ever, and each report shows its size, though the exit code is 0. Adding
  a newline releases it.
- **Does anything truncate the logs,** as logrotate's `copytruncate` does? The spec only speaks of
  appending. Each number is read again just before it's overwritten, but a truncation between those
  two system calls would let that one write grow the file, and a copy made meanwhile could catch a
  number half-masked. Rotating under `flock STATE_DIR logrotate …` rules out both. Rotating by
  rename needs no lock.
- **Is a log ever restored or edited in place?** If its first and last 4 KB have no card in them, a
  log that's put back unmasked is taken for scrubbed, and stays readable with exit code 0 until
  `--rescan`. Noticing it would mean reading every log whole in each pass.
- **Are logs copied, or backed up, between a blackout and the next pass?** A half-masked copy that's
  only named after the log is finished keeps its remaining digits, with no warning. Keeping the
  positions for good would mend that, and the journal would grow with each blackout.
- **Is it all right that a second scan can mask more?** In a copy or with `--rescan`, one in ten
  lines like `************1111 1227 90219` loses its last four and the group after, and is counted
  again. Sparing digits that follow a star would also spare a real card that follows one.
- **Does the scrubber have more rights than the services?** It follows links, so a service that
  swaps its log for a link can have the numbers masked in any file that the scrubber may write, such
  as a ledger. Refusing links would also refuse a `current.log` that's meant to be one.

## Rules that must always hold
1. No card number on a finished line is left readable after a pass, wherever the reads fall.
2. Only the leading digits of card numbers change. A log keeps its length and every other byte,
   including what a service appends meanwhile.
3. No digit is overwritten until its position is safely in the journal, so the next pass finishes
   whatever a kill or a blackout left half-masked.
4. An old journal never damages a log that has since been rotated or rewritten.
5. The journal and the report never give away a masked digit.
6. An unfinished last line is left alone until it's finished.
7. Each number is counted once in its file's total, however often a pass is cut short.

## Other rules
- Only digits bound a number, so one that touches letters, as in `%B4111111111111111^`, is masked.
  A run of 20 or more digits isn't searched.
- Where likely numbers overlap in a row of groups, all of them are masked, even if that takes the
  real card's last four, and they count as one.
- Numbers are only found in ASCII digits. So a UTF-16 log is reported as having none.
- A gzip, zstd, lz4, xz, bzip2 or zip file is known by its first bytes, and is refused with exit
  code 1. Any other file is taken for text.
- A log counts as only having grown if the first and last 4 KB that were scrubbed are as they were.
  Otherwise it's read from its top, and its total starts again, as a copy's does.
- Journaled numbers are finished in any named file that has their piece at the same place, byte for
  byte apart from the hidden digits. They're finished even if a truncation has since taken their
  line's newline.
- Once they're finished in the log itself, their positions are kept until a pass gets through every
  named file that's there. A copy made while they were half-masked has to be named by then.
- Finishing numbers in a copy only ends the warning once the log itself has been named too. If that
  log is gone, was moved to another disk, or was renamed while a restart renumbered the disks, it
  takes `--forget`.
- A link on the command line is followed. Anything but a regular file is refused.
- A card number in a log's name or a wrong option is masked in the report, the errors and the
  journal. The file isn't renamed.
- A damaged journal stops every pass until someone restores or removes it. A journal from before
  there was a checksum is still read, with only its form checked, and is saved again with one.
- A log's bookmark, of about 100 bytes, stays in the journal until another log takes its path. So
  a rotated log keeps its total only if it's named in the first pass after that. The bookmark stays
  longer if its log has unfinished numbers, or while a named file is there but fails.
