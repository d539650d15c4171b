# Reviews

## 2027-01-07, of f3407c7
I compared the built program with a model written from README.md, on 12,883 generated logs under
random policies, some across a real 4 MB read. About 9,000 of the passes were killed or given a disk
error, and some logs were then renamed. The masks, the totals, the dry runs and the lines of `--show`
all agreed. By hand I tried odd names, options, policies and state folders, links, rotation during a
pass, a report appended to its own log, a killed pass on a 30 MB dump of zeros, and the cases below.
I didn't try a real blackout.

### Bugs, worst first
Each starts with no state folder. To kill a pass as it starts its Nth write, put
`strace -e inject=pwrite64:signal=KILL:when=N` before it.

1. **Scrubbing one log loses another's total, if their names differ only in digits that look like a
   card's.** One in ten names with a 14-digit time has such digits.

       echo pan=4111111111111111 > app-20270104000000.log
       echo pan=4111111111111111 > app-20270112000000.log
       cardmask -s state app-20270104000000.log
       cardmask -s state app-20270112000000.log
       cardmask -s state app-20270104000000.log

   The last pass should say `1 in all`, since NOTES.md keeps a bookmark until another log takes its
   path. It says `0 in all`, and exits with 0. Digits can be lost too. With
   `pan=4111111111111111 1227 90219` as the line, the first pass rightly leaves
   `pan=************1111 1227 90219`. The third, which has no `--rescan` and nothing new to read,
   leaves `pan=**************** **** *0219`. A log named `app-20270105000000.log` is unharmed.

2. **A pass masks cards and reports none, if a log gets the same lines again while another named
   file keeps failing.** A folder that `logs/*` takes in is such a file.

       mkdir old
       printf 'pan=4111111111111111\nb=5555555555554444\n' > backup
       cp backup app.log
       cardmask -s state app.log old    # killed at write 2
       cardmask -s state app.log old    # 0 masked, 2 resumed, 2 in all
       cp backup app.log
       cardmask -s state --show 5 app.log old

   The last pass masks both cards, so it should count 2, with `2 in all` (rule 7). It says
   `0 masked, 0 resumed, 0 in all` and shows no line, as if the log had been clean.

3. **A new log takes over the old one's total, if it's rotated by truncation after a rescan was
   killed early.**

       printf 'pan=4111111111111111\nid=5555555555554444\n' > app.log
       echo 'field id' > ids.policy
       cardmask -s state --policy ids.policy app.log
       cardmask -s state --rescan app.log    # killed at write 3
       cp app.log app.log.1; echo hello > app.log
       cardmask -s state app.log app.log.1

   app.log has only `hello`, so it should have `0 in all`, since NOTES.md starts a rewritten log's
   total again. It has `1 in all`, in later passes too, and the exit code is 0.

4. **A policy with a full table of issuers takes minutes.** The log has 5 million lines, 100 MB, of
   `ts=T ok`, where T goes up by 7 from 1799300000000. 500,098 of them are spared. The policy has
   lines of `issuer P 16`, for different random P from 40000000 to 55999999. README.md promises a
   few seconds for each million numbers, and sets no limit on rules. A dry run took 1.3 s with 1,000
   lines, 4.5 s with 10,000, 70 s with 100,000 and 225 s with 300,000.

5. **A pass over many small logs takes minutes.** Each has the one line `pan=4111111111111111`.
   1,000 logs took 0.9 s, 8,000 took 15 s, and 32,000, which is under 1 MB in all, took 194 s. The
   same 32,000 took 32 s when they were split among 32 state folders, so that's enough time.

6. **A card number in the state folder's name is printed whole, if others can read that folder.**
   After `mkdir -m 755 st-4111111111111111`, run `cardmask -s st-4111111111111111 app.log`. Names
   and errors should be masked (rule 5). Standard error has
   `The folder "st-4111111111111111" should be private, but it's open to other users.`

### Known gaps, for the owner to decide
README.md or NOTES.md allows each of these. I tried each, and it could hurt. The exit code is 0 in
all but the last.

- **`--show` can print the very card that it masks.** Under `field id`, the line
  `id=4111111111111111 pan=4111111111111111` gives `masked: id=4111111111111111 pan=<number>`.
  SPEC.md says that the report never contains those digits. This bears on NOTES.md's open question.
- **A spared card that overlaps a masked number is out of any later policy's reach.** Under
  `issuer 4 16`, `5555 5555 5555 4444 1227 9021 0007` becomes `5555 5555 5555 **** **** **** 0007`,
  with `0 spared`. A `--rescan` with no policy leaves those first twelve digits, though README.md
  says that it masks all that was spared.
- **A restored log is taken for scrubbed.** I copied a backup over a scrubbed 16 KB log with a card
  in its middle. The card stayed readable, and the report said `0 masked` and `1 in all`.
- **A copy of a half-masked log stays so,** if it's first named after the log is finished. It kept
  `pan=******1111111111`, with no warning.
- **Some cards aren't found:** those with dots, after `%2522`, run together with an expiry date, or
  in UTF-16 with no mark. Nor are those with tabs, two spaces, no-break spaces or `%2B` between
  their groups, which README.md's list of limits leaves out.
- **A card on a rotated log's unfinished last line stays readable for good,** and only shows as
  bytes waiting. A blackout can leave such a line.
- **Without a policy, other numbers are masked for good,** such as `t=20270104000000` and
  `trace=0000000000000000`. A second scan can also take a card's last four, as in bug 1.
- **A link is followed to any file.** With `svc.log` linked to `victim.csv`, that file was masked.
- **The journal can keep a digest of a spared card.** After new rules had masked a copy, it still
  had the SHA-256 of the one-line log that they hadn't reached, from which the card can be guessed.
- **A truncation without the lock can damage the new log.** One that I timed between a check and its
  write turned `brand new line of text` into `bran************f text`. The pass then failed, but
  didn't say that it had done that.

## 2027-01-07, a second review, of 25fa4ae
The code is as the review above found it, so its bugs stand, and I looked elsewhere. I ran about
21,000 generated histories of appends, rotations, rule changes, copies and logs with the same lines
through the built program. Passes were killed or given disk errors, and some stars that weren't yet
synced were taken back, as a blackout may. After each full pass, no card was readable unless spared,
no other byte had changed, and the dry run had agreed. But about 110 histories had a wrong total,
most of them after a truncation, as in the first review's bug 3. I followed up a dozen. Some fell
under README.md's limit on a copy's total, and others gave bugs 5 and 6 below.

By hand I tried other compressors, a deleted log's successor, a full disk, signals, a sync that
takes 70 s, closed and full outputs, names that aren't UTF-8, a card 5 GB into a log, and logs that
are heavy in digits or escapes. I didn't try a real blackout, or disks that are renumbered.

### Bugs, worst first
Each starts with no state folder, and writes are counted and killed as above.

1. **A zstd file that `pzstd` made isn't refused. It's reported as clean, or it's ruined.**

       printf 'pan=378282246310005\nok\n' > app.log
       pzstd --rm app.log
       cardmask -s state app.log.zst
       zstd -d app.log.zst

   NOTES.md says that a zstd file is left untouched and refused with exit code 1, as one from `zstd`
   is. The pass says `1 masked` and exits with 0. `zstd -d` then fails with
   `Restored data doesn't match checksum`, and leaves no log. More often the cards are just missed:
   a 57 MB log with 10,000 of them, packed by `pzstd`, gave `0 masked` and exit code 0.

2. **A new file under a new name is skipped, with its card readable, if a deleted log had the same
   first and last lines.** It happened in 10 tries of 10 on ext4, where the new file gets the
   deleted one's inode number.

       { seq 2000; echo pan=4111111111111111; seq 2000; } > raw
       cp raw audit.log
       cardmask -s state audit.log
       rm audit.log
       cp raw vendor.log
       cardmask -s state vendor.log

   No pass has seen vendor.log, so its card should be masked (rule 1). The pass says
   `0 masked, 0 resumed, 1 in all`, exits with 0 and leaves the card whole. README.md only warns of
   a log that's restored or edited in place. The two needn't be copies. After I scrubbed and deleted
   a mon.log of 1,000 lines of `GET /health 200`, a longer tue.log of such lines kept the card on a
   48-byte line in its middle.

3. **A half-masked copy stays so for good, though it was named in time, if it was compressed then.**

       echo pan=4111111111111111 > app.log
       cardmask -s state app.log    # killed at write 2
       printf '******' | dd of=app.log bs=1 seek=4 conv=notrunc    # as a blackout may leave it
       gzip < app.log > app.log.1.gz
       cardmask -s state app.log app.log.1.gz    # refuses the copy, and exits with 1
       gunzip app.log.1.gz
       cardmask -s state app.log app.log.1

   The last pass should finish the copy. NOTES.md keeps the positions until a pass gets through
   every named file that's there, and none had. It says `0 masked, 0 resumed`, exits with 0, and
   leaves `pan=******1111111111` in app.log.1. Where the named file failed, and wasn't refused, the
   copy was finished.

4. **A full disk makes a pass of seconds take minutes, and the next one too.** There are 400 logs of
   4 MB, each with its own first line, `host N pan=4111111111111111`, and no other number. A pass
   usually takes 4 s. With every write to a log failing, by
   `strace --seccomp-bpf -f -e trace=pwrite64 -e inject=pwrite64:error=ENOSPC:when=2+2`, it took
   255 s. The next pass, with no errors and no strace, took 600 s to mask the 400 cards. With the
   journal's writes failing, a pass took 247 s to say that the disk is full, and 21 s on 100 logs.

5. **A number is counted twice in a live log, after passes stop in both it and an earlier copy.**

       echo start > app.log
       cardmask -s state app.log
       echo a=4111111111111111 >> app.log
       cp app.log app.log.1
       echo b=5555555555554444 >> app.log
       cardmask -s state app.log app.log.1    # killed at write 2
       cardmask -s state app.log.1 app.log    # killed at write 2
       cardmask -s state app.log app.log.1

   app.log has two cards, so it should have `2 resumed, 2 in all` (rule 7). It has
   `3 resumed, 3 in all`, and keeps that total. One pass with bug 4's full disk does the same as the
   two kills. README.md's limit on a copy's total doesn't apply, since nothing had been masked in
   either file.

6. **A card is masked and never counted, if another log has the same lines with it already masked.**

       printf 'a=4111111111111111\nb=5555555555554444\n' > app.log
       printf 'a=************1111\nb=5555555555554444\n' > mirror.log
       cardmask -s state mirror.log app.log    # killed at write 2
       cardmask -s state app.log mirror.log    # killed at write 3
       cardmask -s state app.log mirror.log

   Both of app.log's cards are masked, so it should have `2 in all` (rule 7). It has `1 in all`.
   README.md only allows for a copy's total that's too high.

### More gaps, for the owner to decide
I tried each of these. The exit code is 0 in all but the last.

- **A card after an octal escape isn't found,** as in `body:#0124111111111111111`, which is how
  rsyslog writes a newline. Nor is one after `\011`, or after a mail's `=20`. README.md only covers
  these by "touching any other digit".
- **A card at the end of a line that a blackout cut off is never found,** if the service's next line
  begins with a date: `pan=41111111111111112027-01-07 10:00:00 starting`.
- **Other archives pass for clean logs.** An `.lzma` file, the first part of a split zip and a tar
  of gzipped logs each had cards, and gave `0 masked`. README.md says that compressed logs are
  refused, with no list.
- **Of two `--policy` options, the first is ignored without a word.** In a new state folder,
  `--policy a --policy b` masked for good what `a` spares.
- **Some logs with no cards are 5 to 12 times as slow as plain text.** 100 MB of plain lines took
  0.4 s, of URLs with `2027-01-07%2010%3A00` 2 s, and of short ids joined by `%20` 5 s. README.md
  gives 2 to 4 s for 1 GB.
- **`--forget` does nothing if any named log is missing or compressed,** and the warning just says
  again to use `--forget`. A test asks for that, but README.md and NOTES.md don't mention it.
