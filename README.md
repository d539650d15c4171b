# cardmask

Masks card numbers in place, in logs that services are still appending to. It journals each number's
position before touching it, so the next pass finishes whatever a kill or a blackout interrupted.

    $ stet build -o cardmask
    $ printf 'paid with 4111 1111 1111 1111\nretry 42222' > app.log
    $ ./cardmask --state state app.log
    app.log: 1 masked, 0 resumed, 1 in all, 11 bytes waiting
    $ head -n 1 app.log
    paid with **** **** **** 1111

Each run is one pass over what has been added to the logs that it names, so run it from cron or a
timer, always with the same `--state` folder. Name the rotated logs too, as in `app.log app.log.1`,
but not compressed ones, which are refused. So scrub a log's last lines before it's compressed.
If logs are rotated by truncating them, do that under `flock state logrotate …`, which keeps passes
out meanwhile.

A likely number has 13 to 19 digits and passes the Luhn test. It's written solid, in fours with the
last group perhaps shorter, or as 4-3-3-3, 4-4-5, 4-6-4, 4-6-5 or 4-5-6, with one space or dash
between groups. All but its last four digits become `*`. **That can't be undone, and one in ten
long ids and millisecond timestamps passes too. A card that touches another digit, as after `%20`,
isn't found** (see NOTES.md).

| In the report | Meaning |
|-|-|
| masked | numbers that this pass found and masked |
| resumed | numbers that an earlier pass had journaled, and this one finished |
| in all | numbers masked in this log by all passes |
| bytes waiting | the unfinished last line, which is left for the next pass |

`--rescan` reads each log from its top, for when one was edited in the middle. If the journal has
numbers that a log you didn't name may still hold, each pass says so until you name that log, or
pass `--forget`.

It exits with 0 if all went well, 1 if a log failed or numbers may still be half-masked, and 2 for
wrong arguments, a journal that can't be used, or another pass that's running.

A 1 GB log takes 2 to 4 seconds and under 20 MB of memory, plus a few seconds for each million
numbers. Only an unbroken run of digits, spaces and dashes has to fit in memory, and one that's all
likely numbers, such as a dump of zeros, takes about 16 times its size.

## What's proved
The proofs are about one pass, and they trust the disk's syncs and SHA-256. None says that a pass
succeeds.

- **A scan that succeeds leaves no likely number readable, wherever the reads fall.** From where it
  starts to the last newline, it overwrites every likely number's leading digits, provided that the
  log has only grown meanwhile. That the table of layouts is the one above is only tested, and so is
  starting at the right place, by the log's bookmark.
- **A scan writes nothing else,** on the same condition, and if its start isn't inside a run of
  digits and separators.
- **A scan never writes past the last newline** that the log had when the pass came to it. Resuming
  isn't covered: it finishes a journaled number even if a truncation has since taken its newline.
- **A write only turns digits into stars,** in bytes that were just read back from the log. The
  proof rests on a check before every write. No other code writes to a file, apart from the
  journal's own saves.
- **Positions are saved in the journal before they're overwritten.** They're kept if the writing
  fails, and it only succeeds after a sync. Recording or retiring one piece's positions loses no
  other piece's. When a pass may retire those of a copied or lost log is only tested.
- **Whichever of a piece's stars reached the disk, its journal entry recognizes it and supplies the
  rest.** Resuming only writes a piece that matches the entry's digest. Reading that piece from the
  log, and trying every entry, are only tested.
- **A piece, once masked, keeps nothing of its hidden digits but where the numbers were.** That
  nothing else of a log's contents reaches the journal or the report is only tested.
- **A log's path is masked as it's opened,** and just two of the program's functions print anything
  but the help. That they mask what they print, and that the journal gets no other name, is only
  tested.
- **What resuming and scanning count is added to the log's total.** That they count each number
  once, and that the total is saved and printed, is only tested.
- **A journal reads back as it was saved.**

## What's only tested
- Resuming, and counting each number once, after simulated kills, blackouts and disk failures, in
  generated histories of appends and rotations, and after real kills on a 135 MB log that's being
  appended to.
- That a named copy is finished too, and that a pass warns until the log itself is.
- That compressed logs are refused.
- The whole program against a plain model of the masking rule.
- Rotation, truncation, rewrites during a pass, and two passes at once. NOTES.md has the one race
  that's left.
- That the state folder, the report and the errors are the same for two cards with the same last
  four digits and positions, wherever a pass is killed or fails.
- That a damaged journal stops a pass. Its checksum is checked on every run, and the tests flip each
  bit and cut it at each byte.
