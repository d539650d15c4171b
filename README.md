# cardmask

cardmask removes card numbers that have leaked into log files. It overwrites all but the last four
digits of each with stars, in place, so the services can go on appending to their logs while it
runs. It saves each number's position in a journal before it touches the number. If it's killed or
the power fails, the next run finishes whatever was left half-masked. It runs on Linux.

## Scrubbing a log
Build the program, and give it a folder for its journal and one or more logs. **Masking can't be
undone,** so add `--dry-run` if you only want to see the report.

    $ stet build -o cardmask
    $ printf 'paid with 4111 1111 1111 1111\nretry 42222' > app.log
    $ ./cardmask --state state app.log
    app.log: 1 masked, 0 resumed, 1 in all, 11 bytes waiting
    $ head -n 1 app.log
    paid with **** **** **** 1111

Each run is one *pass* over what has been added to the logs that it names, so run it from cron or a
timer, always with the same `--state` folder. Name the rotated logs too, as in `app.log app.log.1`.
Compressed logs are refused, so scrub a log's last lines before it's compressed.

| In the report | What it counts |
|-|-|
| masked | the numbers that this pass found and masked |
| resumed | the numbers that an earlier pass had journaled, and this one finished |
| in all | the numbers that all passes have masked in this log |
| bytes waiting | the unfinished last line, which is left for the next pass |
| spared | with `--policy`, the numbers that this pass's search spared, unless they overlap a masked one |

With `--rescan`, a pass reads each log from its top. If the journal has numbers that a log you
didn't name may still hold, each pass says so until you name that log, or give up on them with
`--forget`.

The exit code is 0 if all went well. It's 1 if a log failed or was refused, or if numbers may still
be half-masked. It's 2 if the arguments are wrong, the policy is bad or has changed, the journal
can't be used, or another pass is running.

A 1 GB log takes 2 to 4 seconds and under 20 MB of memory, plus a few seconds for each million
numbers. Only a run of digits that's broken by nothing but single separators and escapes has to fit
in memory. One that's all likely numbers, such as a dump of zeros, takes about 16 times its size.

## What gets masked
The program can't know which numbers are cards, so it masks every *likely number*. That's one that
has 13 to 19 ASCII digits and passes the Luhn test. It's written solid, in fours with the last group
perhaps shorter, or as 4-3-3-3, 4-4-5, 4-6-4, 4-6-5 or 4-5-6, with one space, dash, `+` or `%20`
between groups.

It may touch a letter, but not another digit, except that it may start right after an *escape*. An
escape is `%` and two hex digits, `\x` and two, or `\u` and four. All but the number's last four
digits become `*`, so `%224111%201111+1111%201111` becomes `%22****%20****+****%201111`.

## Sparing what isn't a card
One in ten timestamps, long ids and decimals is a likely number. `--policy FILE` says which to
spare, with one rule on each line. Blank lines, and those that begin with `#`, are ignored.

    $ printf '# our issuers\nissuer 4 16 19\nissuer 51-55 16\n' > bank.policy
    $ printf 'field id\nfractions\n' >> bank.policy

| Rule | What it spares |
|-|-|
| `issuer PREFIX LENGTH...` | every number that fits no issuer rule in both prefix and length. PREFIX is 1 to 8 digits, or a range of two equally long ones. A LENGTH is 13 to 19, and giving none means any |
| `field NAME` | a number right after NAME and one of `=`, `="`, `: `, `":`, `": `, `":"` or `": "`. NAME is 1 to 32 ASCII letters, digits, `_`, `-` or `.`, and case matters. No such character may come right before it, so `field id` doesn't spare `card_id=` |
| `fractions` | a solid number right after a digit and a dot |

**A real card stays readable wherever a rule spares it,** and the exit code is still 0. Under this
policy, that's every American Express card, and any card that's logged as `id=` or after `0.`, since
the last two rules spare a number even if it fits an issuer. Numbers that overlap are judged one by
one, and any that isn't spared is masked. Names and errors are masked whatever the policy says.

Try a policy first with `--dry-run`, which prints and exits as the same command would without it,
provided that no log is named twice and no write would fail. It changes no file, and only needs to
read the logs.

    $ printf 'ts=1799300000128 id=4123456789012345677 pan=4111111111111111\n' > pay.log
    $ ./cardmask --state state --policy bank.policy --rescan --dry-run pay.log
    pay.log: 1 masked, 0 resumed, 1 in all, 0 bytes waiting, 2 spared (dry run)

The state folder remembers the rules in force, and a new folder takes any. A pass with other rules
touches nothing and exits with 2, unless it has `--rescan`, which brings them into force. Each log
that was scrubbed under other rules is then read from its top when it's next named, and keeps its
total. Comments, spacing and the order of lines are no change. No `--policy` means no rules, so
**`--rescan` without `--policy` masks all that was spared,** except for a spared card that overlaps
a number that was masked (see Limits).

## Showing where the numbers are
`--show N`, where N is 1 to 1000, prints a line for each of the first N numbers that the pass counts
as masked in a log, and for each of the first N that it counts as spared. Use it to find the service
that leaks, or the fields to spare. It changes nothing else, and needs no policy or dry run.

    $ printf 'checkout ts=1799300000128 status=ok id7\n' > shop.log
    $ printf 'order 7 paid, pan=4111111111111111 old=5555555555554444\n' >> shop.log
    $ ./cardmask --state state --policy bank.policy --rescan --dry-run --show 5 shop.log
    shop.log:12: spared: checkout ts=<number>
    shop.log:58: masked: order 7 paid, pan=<number>
    shop.log:79: masked: order 7 paid, pan=************1111 old=<number>
    shop.log: 2 masked, 0 resumed, 2 in all, 0 bytes waiting, 1 spared (dry run)

A line has the offset of the number's first digit, in bytes from 0, and what leads up to it. That's
the 40 bytes before it, or all from the start of its line if that's less, with `?` for each byte
that isn't printable ASCII. The lines come in order of offset, right before their log's report line,
and a log that fails gets none. Overlapping numbers that count as one get one line, for the one that
starts first, and resumed numbers get none.

In what leads up to a number, every likely number has the stars that it would get with no policy,
even in a dry run. A spared one stays spared in the log. But **any other text can be printed,**
including a real card that isn't found, and what's left of a spared one where an earlier pass masked
a number that overlaps it. So keep these lines as private as the logs.

## Files that are refused
A file that begins with one of these is refused and left untouched, even if the journal has numbers
for it. **Any other file is taken for text,** so an archive such as a `.lzma`, a `.7z`, a split zip
or a tar of gzipped logs may be reported as clean, or be ruined.

| Format | First bytes, in hex |
|-|-|
| gzip | 1F 8B |
| zstd | 28 B5 2F FD |
| lz4 | 04 22 4D 18, or 02 21 4C 18 |
| zstd or lz4 with a skippable frame first, as from `pzstd` | 50 to 5F, and then 2A 4D 18 |
| xz | FD 37 7A 58 5A 00 |
| bzip2 | 42 5A 68, any byte, and then 31 41 59 26 53 59 |
| zip | 50 4B 03 04 |
| UTF-16 | FF FE, or FE FF |

## Upgrading
This version reads a state folder that any earlier one wrote. But a version from before logs were
known by their time of creation can't read this one's journal, and calls it damaged.

**If a version from before escapes were known has scrubbed your logs, run once with `--rescan`,**
naming them all, and repeat that if it's cut short. That version left URL-encoded and escaped cards
readable, even in the lines that it was working on when it stopped. The rescan masks them and adds
them to the totals.

## Limits
### Cards that stay readable
- **Some cards aren't found,** and the exit code is still 0: those with dots, in groups of 6 and 13,
  encoded twice (`%2522`), touching any other digit, or in UTF-16 without its mark. Nor are those
  after `#012`, `\011` or `=20`, or with tabs, two spaces, no-break spaces or `%2B` between their
  groups. Search for those another way, and stop them at the service.
- **Where a spared card overlaps a masked number, no rescan masks the rest of it,** as in
  `5555 5555 5555 **** **** **** 0007`. What's left is no longer a likely number, so `--show` can
  print it too.
- **A last line that's never finished waits,** and shows as bytes waiting. Add a newline to it.
- **A log that's restored or edited in place may be taken for scrubbed.** Run `--rescan` on it.
- **A new file in a deleted log's inode may be taken for scrubbed, if a time of creation is
  missing.** A log is known by its inode and that time, and by the inode alone where there's no time
  to compare. That's so before Linux 5.8, on a disk where `stat -c %W` prints 0, and for a log that
  only an earlier version has seen. A new file that also has the first and last 4 KB that were
  scrubbed then passes for the old log, renamed. Run `--rescan` on it. Since a restart may renumber
  the disks, a clone of a log on another disk can pass for it too, if their paths are the same once
  they're masked.
- **A copy that was made of a half-masked log can't be finished once the log is.** Name it along
  with its log, in the first pass after the kill or the blackout. If it's refused, as when it's
  compressed, keep naming it in every pass until it has been unpacked.

### Text that's masked but isn't a card
- **Without a policy, the first digit doesn't count,** so one in ten long ids and millisecond
  timestamps is masked too.
- **A second scan may mask more,** such as the last four and the next group in
  `************1111 1227 90219`, and count it again. Only rescan, or scrub a copy, when you need to.
- **Rotating by truncation needs a lock,** or a write could regrow the log or put stars in the new
  log's text, and the copy could be half-masked. Rotate under `flock state logrotate …`, or by
  renaming.
- **Links are followed,** so a service could point the scrubber at another file. Run it with no more
  rights than the logs' owner.

### What could give digits away
- **A narrow issuer rule hints at the masked digits,** since whatever was masked fits one.
- **An older digest of once-spared text may stay in the journal** after later rules have masked that
  text. Someone who can read it could find the digits by trying them all, so keep the state folder
  as private as the logs.
- **A warning that others can read the state folder prints that folder's name unmasked.**

### Totals, speed and options
- **A total can be too high or too low** if passes are cut short and a log is then truncated, or
  shares lines with another, as a copy does.
- **A pass is much slower** with tens of thousands of issuer rules, with thousands of logs in one
  state folder, on text that's dense with `%20`, or during and after failed writes to many logs.
- **Of two `--policy` or `--state` options, only the last counts.**
- **`--forget` does nothing while a named file is missing, is refused or fails.**

## What's proved
A pass takes each log in turn. It first *resumes*, which finishes the numbers that an earlier pass
journaled. Then it *scans* from the log's *bookmark*, which is where the last pass got to, a *piece*
of about 4 MB at a time.

The proofs are about those steps, and they trust the disk's syncs and SHA-256. None says that a pass
succeeds. The next section lists what they leave to the tests.

- **A scan that succeeds masks every likely number that the rules don't spare,** from where it
  starts to the last newline, wherever the reads fall. With no rules, nothing is spared. This
  assumes that it's no dry run, and that the log has only grown meanwhile. A scan that starts inside
  an escape, as it may where an earlier version stopped, can miss the number after it.
- **A scan changes nothing but those numbers' leading digits,** if the log has only grown and the
  scan doesn't start right after a digit. So a `%20` between groups stays, and so does a spared
  number, except where they overlap another number that's masked.
- **A scan never writes to an unfinished last line.** Resuming may, if a truncation has taken the
  newline after a journaled number.
- **A write to a log only turns digits into stars.** That's checked before every write, by reading
  those bytes again. Nothing else writes to a file, apart from the code that opens and saves the
  journal.
- **A dry run writes to no log and saves no journal.** It doesn't open a log to write, or make a
  state folder that it found missing.
- **A pass that finds that the rules have changed opens no log,** unless it has `--rescan` or finds
  the state folder new.
- **A scan starts from the top if its bookmark has other rules,** or says that a rescan under new
  ones was cut short. A resumed piece isn't skipped if the journal says that it was searched before
  the last change of rules.
- **Positions are saved in the journal before their digits are overwritten.** They're kept if the
  writing fails, and it only succeeds once the log is synced. Adding or dropping one piece's
  positions loses no other's. Those that are kept for a copy aren't dropped by a pass in which a
  named file is refused, or is there and fails.
- **A half-masked piece can be finished from the journal,** whichever of its stars reached the disk,
  and whatever the rules are by then. Resuming only writes to a piece that matches the journal's
  digest of it.
- **The journal's format loses nothing.** What's encoded decodes to the same contents.
- **A masked piece keeps nothing of its hidden digits but where they were.**
- **A scan takes what leads up to a number from the log with every likely number masked,** spared or
  not, even one above the scan's start, and wherever the reads fall. It adds any stars that resuming
  has noted for it. This assumes that the log has only grown, and that the scan starts at its top or
  where a piece can end. It takes the 40 bytes before, or all from the start of the line, and does
  so for as many numbers of each kind as it counts, up to N.
- **A log's path is masked before it's used as the log's name in the journal.**
- **Names that are only alike once they're masked don't count as one path,** when a pass drops the
  bookmarks of logs whose paths have been taken.
- **What resuming and scanning count is added to the log's total.**

## What's only tested
- **What joins the steps.** Every named log is scanned, under the policy that was given. The journal
  is loaded as it was saved, and each log gets its own bookmark, with the right place, rules and
  total.
- **The definitions that the proofs rely on.** Those are how digits may be grouped, how a policy is
  read, what counts as a field's name and what may follow it, and whether a number fits an issuer.
  The whole program is compared with a plain model of the masking rule, the policy's rules, the
  count of what's spared and the lines of `--show`.
- **Resuming and counting.** A pass looks for every journaled piece, each number counts once, and
  the total is printed and kept from pass to pass. That's tried after simulated kills, blackouts and
  disk failures, in generated histories of appends and rotations, and after real kills on a 135 MB
  log that's being appended to.
- **Copies and lost logs.** A named copy is finished too, and a pass warns until the log itself is.
  The other rules for when their positions may be dropped are only tested as well.
- **Changes of rules.** A pass can tell whether the rules have changed and whether the state folder
  is new, and it records the change. Each number ends up masked and counted once, or spared whole,
  in generated histories of rule changes, stopped passes and dry runs, and after real kills of a
  rescan under new rules.
- **Dry runs.** A dry run reports what the real pass would.
- **What's saved and printed.** The journal only learns of a log's text once it's masked, and so
  does the report without `--show`. The journal gets no name but the masked one, and printed names
  and errors are masked. The state folder, the report and the errors are the same for two cards with
  the same last four digits and positions, wherever a pass is killed or fails.
- **The lines of `--show`.** They're for the first numbers, are printed as described above, and hide
  a spared number that resuming has just masked a part of. Nothing else changes, and they don't
  depend on the masked digits, wherever a pass is killed or fails.
- **Other writers.** The tests try rotation, truncation, rewrites during a pass, and two passes at
  once. The one race that's left is the truncation that needs a lock.
- **Which file is which.** Compressed and UTF-16 logs are refused. A new file with a deleted log's
  inode is read from its top, in a dry run too, and a renamed log isn't.
- **Earlier versions.** Their half-masked numbers are finished, the names in their journals are
  masked, and `--rescan` then counts each card once.
- **A damaged journal.** It stops a pass. Its checksum is checked on every run, and the tests flip
  each bit and cut it at each byte.

## Changing the program
NOTES.md has the rules that must always hold. `stet prove` checks the proofs, and
`stet test --scripts` runs the tests.

| In src/ | What's there |
|-|-|
| main.stet | the command line, the report and the exit code |
| scrub.stet, resuming.stet, scanning.stet | a pass, and its two steps in each log |
| cards.stet, cuts.stet, showing.stet, layout_facts.stet | finding and masking numbers in a text |
| policies.stet | the rules for what to spare |
| excerpts.stet | the lines of `--show` |
| journals.stet, batches.stet, bookmarks.stet, old_journals.stet | what passes remember |
| logs.stet, log_ids.stet, formats.stet, overlays.stet | reading and writing a log, telling which it is, refusing it, and pretending in a dry run |
| scenes/ | tests of the whole program on a simulated machine, with a file for each subject |
| model.tests | the plain model that the tests compare with |
