# Reviews

## 2027-01-07, of f3407c7
I compared the built program with a model written from README.md, on 12,883 generated logs under
random policies, some across a real 4 MB read. About 9,000 of the passes were killed or given a disk
error, and some logs were then renamed. The masks, the totals, the dry runs and the lines of `--show`
all agreed. By hand I tried odd names, options, policies and state folders, links, rotation during a
pass, a report appended to its own log, a killed pass on a 30 MB dump of zeros, and the cases below.
I didn't try a real blackout.

### Bugs, worst first
Each starts with no state folder. To kill a pass as it starts its Nth write, put
`strace -e inject=pwrite64:signal=KILL:when=N` before it.

1. **Scrubbing one log loses another's total, if their names differ only in digits that look like a
   card's.** One in ten names with a 14-digit time has such digits.

       echo pan=4111111111111111 > app-20270104000000.log
       echo pan=4111111111111111 > app-20270112000000.log
       cardmask -s state app-20270104000000.log
       cardmask -s state app-20270112000000.log
       cardmask -s state app-20270104000000.log

   The last pass should say `1 in all`, since NOTES.md keeps a bookmark until another log takes its
   path. It says `0 in all`, and exits with 0. Digits can be lost too. With
   `pan=4111111111111111 1227 90219` as the line, the first pass rightly leaves
   `pan=************1111 1227 90219`. The third, which has no `--rescan` and nothing new to read,
   leaves `pan=**************** **** *0219`. A log named `app-20270105000000.log` is unharmed.

2. **A pass masks cards and reports none, if a log gets the same lines again while another named
   file keeps failing.** A folder that `logs/*` takes in is such a file.

       mkdir old
       printf 'pan=4111111111111111\nb=5555555555554444\n' > backup
       cp backup app.log
       cardmask -s state app.log old    # killed at write 2
       cardmask -s state app.log old    # 0 masked, 2 resumed, 2 in all
       cp backup app.log
       cardmask -s state --show 5 app.log old

   The last pass masks both cards, so it should count 2, with `2 in all` (rule 7). It says
   `0 masked, 0 resumed, 0 in all` and shows no line, as if the log had been clean.

3. **A new log takes over the old one's total, if it's rotated by truncation after a rescan was
   killed early.**

       printf 'pan=4111111111111111\nid=5555555555554444\n' > app.log
       echo 'field id' > ids.policy
       cardmask -s state --policy ids.policy app.log
       cardmask -s state --rescan app.log    # killed at write 3
       cp app.log app.log.1; echo hello > app.log
       cardmask -s state app.log app.log.1

   app.log has only `hello`, so it should have `0 in all`, since NOTES.md starts a rewritten log's
   total again. It has `1 in all`, in later passes too, and the exit code is 0.

4. **A policy with a full table of issuers takes minutes.** The log has 5 million lines, 100 MB, of
   `ts=T ok`, where T goes up by 7 from 1799300000000. 500,098 of them are spared. The policy has
   lines of `issuer P 16`, for different random P from 40000000 to 55999999. README.md promises a
   few seconds for each million numbers, and sets no limit on rules. A dry run took 1.3 s with 1,000
   lines, 4.5 s with 10,000, 70 s with 100,000 and 225 s with 300,000.

5. **A pass over many small logs takes minutes.** Each has the one line `pan=4111111111111111`.
   1,000 logs took 0.9 s, 8,000 took 15 s, and 32,000, which is under 1 MB in all, took 194 s. The
   same 32,000 took 32 s when they were split among 32 state folders, so that's enough time.

6. **A card number in the state folder's name is printed whole, if others can read that folder.**
   After `mkdir -m 755 st-4111111111111111`, run `cardmask -s st-4111111111111111 app.log`. Names
   and errors should be masked (rule 5). Standard error has
   `The folder "st-4111111111111111" should be private, but it's open to other users.`

### Known gaps, for the owner to decide
README.md or NOTES.md allows each of these. I tried each, and it could hurt. The exit code is 0 in
all but the last.

- **`--show` can print the very card that it masks.** Under `field id`, the line
  `id=4111111111111111 pan=4111111111111111` gives `masked: id=4111111111111111 pan=<number>`.
  SPEC.md says that the report never contains those digits. This bears on NOTES.md's open question.
- **A spared card that overlaps a masked number is out of any later policy's reach.** Under
  `issuer 4 16`, `5555 5555 5555 4444 1227 9021 0007` becomes `5555 5555 5555 **** **** **** 0007`,
  with `0 spared`. A `--rescan` with no policy leaves those first twelve digits, though README.md
  says that it masks all that was spared.
- **A restored log is taken for scrubbed.** I copied a backup over a scrubbed 16 KB log with a card
  in its middle. The card stayed readable, and the report said `0 masked` and `1 in all`.
- **A copy of a half-masked log stays so,** if it's first named after the log is finished. It kept
  `pan=******1111111111`, with no warning.
- **Some cards aren't found:** those with dots, after `%2522`, run together with an expiry date, or
  in UTF-16 with no mark. Nor are those with tabs, two spaces, no-break spaces or `%2B` between
  their groups, which README.md's list of limits leaves out.
- **A card on a rotated log's unfinished last line stays readable for good,** and only shows as
  bytes waiting. A blackout can leave such a line.
- **Without a policy, other numbers are masked for good,** such as `t=20270104000000` and
  `trace=0000000000000000`. A second scan can also take a card's last four, as in bug 1.
- **A link is followed to any file.** With `svc.log` linked to `victim.csv`, that file was masked.
- **The journal can keep a digest of a spared card.** After new rules had masked a copy, it still
  had the SHA-256 of the one-line log that they hadn't reached, from which the card can be guessed.
- **A truncation without the lock can damage the new log.** One that I timed between a check and its
  write turned `brand new line of text` into `bran************f text`. The pass then failed, but
  didn't say that it had done that.
