# cardmask

Masks card numbers in place, in logs that services are still appending to. It journals each number's
position before touching it, so the next pass finishes whatever a kill or a blackout interrupted.

    $ stet build -o cardmask
    $ printf 'paid with 4111 1111 1111 1111\nretry 42222' > app.log
    $ ./cardmask --state state app.log
    app.log: 1 masked, 0 resumed, 1 in all, 11 bytes waiting
    $ head -n 1 app.log
    paid with **** **** **** 1111

Each run is one pass over what has been added to the logs that it names, so run it from cron or a
timer, always with the same `--state` folder. Name the rotated logs too, as in `app.log app.log.1`,
but not compressed ones, which are refused. So scrub a log's last lines before it's compressed. A
file that begins with a UTF-16 mark is refused too.

**If an earlier version has scrubbed your logs, run once with `--rescan`,** naming them all, and
repeat that if it's cut short. That version left URL-encoded and escaped cards readable, even in the
lines that it was working on when it stopped. The rescan masks them and adds them to the totals.

A likely number has 13 to 19 digits and passes the Luhn test. It's written solid, in fours with the
last group perhaps shorter, or as 4-3-3-3, 4-4-5, 4-6-4, 4-6-5 or 4-5-6, with one space, dash, `+`
or `%20` between groups. It can't touch another digit, except that it may start right after an
escape, which is `%` and two hex digits, `\x` and two, or `\u` and four. All but its last four
digits become `*`, and **that can't be undone.** So `%224111%201111+1111%201111` becomes
`%22****%20****+****%201111`.

| In the report | Meaning |
|-|-|
| masked | numbers that this pass found and masked |
| resumed | numbers that an earlier pass had journaled, and this one finished |
| in all | numbers masked in this log by all passes |
| bytes waiting | the unfinished last line, which is left for the next pass |
| spared | with `--policy`, numbers that this pass's search spared, unless they overlap a masked one |

`--rescan` reads each log from its top. If the journal has numbers that a log you didn't name may
still hold, each pass says so until you name that log, or pass `--forget`.

It exits with 0 if all went well, 1 if a log failed or numbers may still be half-masked, and 2 for
wrong arguments, a policy that's bad or has changed, a journal that can't be used, or another pass
that's running.

A 1 GB log takes 2 to 4 seconds and under 20 MB of memory, plus a few seconds for each million
numbers. Only a run of digits that's broken by nothing but single separators and escapes has to fit
in memory. One that's all likely numbers, such as a dump of zeros, takes about 16 times its size.

## Sparing what isn't a card
One in ten timestamps, long ids and decimals is a likely number. `--policy FILE` says which to
spare, with one rule on each line. Blank lines, and those that begin with `#`, are ignored.

    $ cat bank.policy
    # our issuers
    issuer 4 16 19
    issuer 51-55 16

    field id
    fractions

| Rule | What it spares |
|-|-|
| `issuer PREFIX LENGTH...` | every number that fits no issuer rule in both prefix and length. PREFIX is 1 to 8 digits, or a range of two equally long ones. A LENGTH is 13 to 19, and giving none means any |
| `field NAME` | a number right after NAME and one of `=`, `="`, `: `, `":`, `": `, `":"` or `": "`. NAME is 1 to 32 ASCII letters, digits, `_`, `-` or `.`, and case matters. No such character may come right before it, so `field id` doesn't spare `card_id=` |
| `fractions` | a solid number right after a digit and a dot |

**A real card stays readable wherever a rule spares it,** and the exit code is still 0. Under this
policy, that's every American Express card, and any card that's logged as `id=` or after `0.`, since
the last two rules spare a number even if it fits an issuer. Numbers that overlap are judged one by
one, and any that isn't spared is masked. Names and errors are masked whatever the policy says.

Try a policy first with `--dry-run`, which prints and exits as the same command would without it,
provided that no log is named twice and no write would fail. It changes no file, and only needs to
read the logs.

    $ printf 'ts=1799300000128 id=4123456789012345677 pan=4111111111111111\n' > pay.log
    $ ./cardmask --state state --policy bank.policy --rescan --dry-run pay.log
    pay.log: 1 masked, 0 resumed, 1 in all, 0 bytes waiting, 2 spared (dry run)

The state folder remembers the rules in force, and a new folder takes any. A pass with other rules
touches nothing and exits with 2, unless it has `--rescan`, which brings them into force. Each log
that was scrubbed under other rules is then read from its top when it's next named, and keeps its
total. Comments, spacing and the order of lines are no change. No `--policy` means no rules, so
**`--rescan` without `--policy` masks all that was spared.**

## Showing where the numbers are
`--show N`, where N is 1 to 1000, prints a line for each of the first N numbers that the pass counts
as masked in a log, and for each of the first N that it counts as spared. Use it to find the service
that leaks, or the fields to spare. It changes nothing else, and needs no policy or dry run.

    $ printf 'checkout ts=1799300000128 status=ok id7\n' > shop.log
    $ printf 'order 7 paid, pan=4111111111111111 old=5555555555554444\n' >> shop.log
    $ ./cardmask --state state --policy bank.policy --rescan --dry-run --show 5 shop.log
    shop.log:12: spared: checkout ts=<number>
    shop.log:58: masked: order 7 paid, pan=<number>
    shop.log:79: masked: order 7 paid, pan=************1111 old=<number>
    shop.log: 2 masked, 0 resumed, 2 in all, 0 bytes waiting, 1 spared (dry run)

A line has the offset of the number's first digit, in bytes from 0, and what leads up to it. That's
the 40 bytes before it, or all from the start of its line if that's less, with `?` for each byte
that isn't printable ASCII. The lines come in order of offset, right before their log's report line,
and a log that fails gets none. Overlapping numbers that count as one get one line, for the one that
starts first, and resumed numbers get none.

What leads up to a number is shown as the pass leaves it, so a masked card has its stars there, even
in a dry run. But **whatever stays readable in the log can be printed,** including a real card
that's spared or isn't found. So keep these lines as private as the logs.

## Limits
- **Some cards aren't found,** and the exit code is still 0: those with dots, in groups of 6 and 13,
  encoded twice (`%2522`), touching any other digit, or in UTF-16 without its mark. Search for those
  another way, and stop them at the service.
- **Without a policy, the first digit doesn't count,** so one in ten long ids and millisecond
  timestamps is masked too.
- **A narrow issuer rule hints at the masked digits,** since whatever was masked fits one.
- **An older digest of once-spared text may stay in the journal** after later rules have masked that
  text. Someone who can read it could find the digits by trying them all, so keep the state folder
  as private as the logs.
- **An earlier version can't read this one's journal,** and calls it damaged.
- **A last line that's never finished waits,** and shows as bytes waiting. Add a newline to it.
- **Rotating by truncation needs a lock,** or a write could regrow the log, and the copy could be
  half-masked. Rotate under `flock state logrotate …`, or by renaming.
- **A log that's restored or edited in place may be taken for scrubbed.** Run `--rescan` on it.
- **A copy that was made of a half-masked log can't be finished once the log is.** Name it along
  with its log, in the first pass after the kill or the blackout.
- **A second scan may mask more,** such as the last four and the next group in
  `************1111 1227 90219`, and count it again. Only rescan, or scrub a copy, when you need to.
- **A copy's total can be too high** if a pass is cut short in a log whose lines the copy has too,
  and some of their numbers were already masked in the copy alone.
- **Links are followed,** so a service could point the scrubber at another file. Run it with no more
  rights than the logs' owner.

## What's proved
The proofs are about one pass, and they trust the disk's syncs and SHA-256. None says that a pass
succeeds.

- **A scan that succeeds leaves no likely number readable unless the rules spare it, wherever the
  reads fall.** From where it starts to the last newline, it overwrites every other likely number's
  leading digits, provided that it's no dry run and the log has only grown meanwhile. That includes
  one with `+` or `%20`, and one after an escape, unless the scan starts inside that escape, as it
  may where an earlier version stopped. With no rules, nothing is spared. That the tables of layouts
  and of what follows a field's name are those above is only tested. So are reading a policy, which
  characters a name has, whether a number fits an issuer, and starting at the right place, by the
  log's bookmark.
- **A scan changes nothing else,** on the same condition, and if its start isn't right after a
  digit. So it only changes a spared number where that overlaps a masked one. A number's leading
  digits don't include those of a `%20` between its groups.
- **No log is opened under other rules than those in force,** unless the pass has `--rescan` or a
  new state folder. Telling rules apart, and saving them, are only tested.
- **A scan starts from the top if its log's bookmark has other rules,** or says that a rescan under
  new ones was cut short. Resuming never skips a piece that was searched before the last change.
  That bookmarks and pieces are saved with the right rules is only tested.
- **A dry run writes to no log and saves no journal.** It doesn't open a log to write, and only
  touches a state folder that it has just found to be there. That it reports what the real pass
  would is only tested.
- **A scan never writes past the last newline** that the log had when the pass came to it. Resuming
  isn't covered: it finishes a journaled number even if a truncation has since taken its newline.
- **A write only turns digits into stars,** in bytes that were just read back from the log. The
  proof rests on a check before every write. No other code writes to a file, apart from the
  journal's own saves.
- **Positions are saved in the journal before they're overwritten.** They're kept if the writing
  fails, and it only succeeds after a sync. Recording or retiring one piece's positions loses no
  other piece's. When a pass may retire those of a copied or lost log is only tested.
- **Whichever of a piece's stars reached the disk, its journal entry recognizes it and supplies the
  rest,** whatever the rules are by then. Resuming only writes a piece that matches the entry's
  digest. Reading that piece from the log, and trying every entry, are only tested.
- **A piece, once masked, keeps nothing of its hidden digits but where the masked numbers were.**
  That nothing else of a log's contents reaches the journal, or the report without `--show`, is only
  tested.
- **What a scan keeps for `--show` is from the log as it's masked, wherever the reads fall.** Each
  lead-up is the 40 bytes before its offset, or all from the start of the line, once the scan's
  masks are in place. Up to N, there are as many of each kind as it counts. That the offsets are
  those of the first numbers, and how the lines are printed, are only tested. So is that the text
  above the scan's start is already masked.
- **A log's path is masked as it's opened,** and just two of the program's functions print anything
  but the help. That they mask the names and errors that they print, and that the journal gets no
  other name, is only tested.
- **What resuming and scanning count is added to the log's total.** That they count each number
  once, and that the total is saved and printed, is only tested.
- **A journal reads back as it was saved.**

## What's only tested
- Resuming, and counting each number once, after simulated kills, blackouts and disk failures, in
  generated histories of appends and rotations, and after real kills on a 135 MB log that's being
  appended to.
- That a named copy is finished too, and that a pass warns until the log itself is.
- That compressed and UTF-16 logs are refused.
- That an earlier version's half-masked numbers are finished, that its journal's names are masked,
  and that `--rescan` then counts each card once.
- The whole program against a plain model of the masking rule, the policy's rules, the count of
  what's spared and the lines of `--show`.
- That `--show` only adds its lines, and that they don't depend on the masked digits, wherever a
  pass is killed or fails.
- That each number ends up masked and counted once, or spared whole, in generated histories of rule
  changes, stopped passes and dry runs, and after real kills of a rescan under new rules.
- Rotation, truncation, rewrites during a pass, and two passes at once. The one race that's left is
  the truncation that needs a lock.
- That the state folder, the report and the errors are the same for two cards with the same last
  four digits and positions, wherever a pass is killed or fails.
- That a damaged journal stops a pass. Its checksum is checked on every run, and the tests flip each
  bit and cut it at each byte.
