# cardmask

Masks card numbers in place, in logs that services are still appending to. It journals each number's
position before touching it, so the next pass finishes whatever a kill or a blackout interrupted.

    $ stet build -o cardmask
    $ printf 'paid with 4111 1111 1111 1111\nretry 42222' > app.log
    $ ./cardmask --state state app.log
    app.log: 1 masked, 0 resumed, 1 in all, 11 bytes waiting
    $ head -n 1 app.log
    paid with **** **** **** 1111

Each run is one pass over what has been added to the logs that it names, so run it from cron or a
timer, always with the same `--state` folder. Name the rotated logs too, as in `app.log app.log.1`.
If logs are rotated by truncating them, do that under `flock state logrotate …`, which keeps passes
out meanwhile.

A likely number has 13 to 19 digits and passes the Luhn test. It's written solid, in fours with the
last group perhaps shorter, or as 4-3-3-3, 4-4-5, 4-6-4, 4-6-5 or 4-5-6, with one space or dash
between groups. All but its last four digits become `*`. **That can't be undone, and one in ten
long ids and millisecond timestamps passes too** (see NOTES.md).

| In the report | Meaning |
|-|-|
| masked | numbers that this pass found and masked |
| resumed | numbers that an earlier pass had journaled, and this one finished |
| in all | numbers masked in this log by all passes |
| bytes waiting | the unfinished last line, which is left for the next pass |

`--rescan` reads each log from its top, for when one was edited in the middle. If the journal has
numbers that none of the named logs holds, each pass says so until you name the log that does, or
pass `--forget`.

It exits with 0 if all went well, 1 if a log failed or numbers may still be half-masked, and 2 for
wrong arguments, a journal that can't be used, or another pass that's running.

A 1 GB log takes about 2 seconds and under 20 MB of memory, plus a second or two for each million
numbers. Only an unbroken run of digits, spaces and dashes has to fit in memory.

## What's proved
- In each piece that's read, every likely number has its leading digits masked, no other byte
  changes, and the length stays the same. That the table of layouts is the one above is only tested.
- A write only covers a number's leading digits. It only turns digits into stars, in bytes that were
  just read back from the log. Those last two are checked before every write.
- A piece's positions are saved in the journal before any of them is overwritten. They're kept if
  the writing fails, and it only succeeds after a sync.
- No other code writes to a file, apart from the journal's own saves.

## What's only tested
- Numbers that span two reads, and unfinished last lines, against a plain model.
- Resuming, and counting each number once, after simulated kills, blackouts and disk failures, and
  after real kills on a 135 MB log that's being appended to.
- Rotation, truncation, and two passes at once. NOTES.md has the one race that's left.
- That the journal and the report don't depend on the masked digits.
