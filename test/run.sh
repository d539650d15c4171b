#!/bin/sh
# Tries the built program, $PROGRAM, on real files.
set -eu

printf 'paid with 4111 1111 1111 1111\nunfinished 4222222222222' > app.log
[ "$("$PROGRAM" -s state app.log)" = 'app.log: 1 masked, 0 resumed, 1 in all, 24 bytes waiting' ]
printf 'paid with **** **** **** 1111\nunfinished 4222222222222' | cmp - app.log

# Nobody else can read the journal.
[ "$(stat -c %a state state/journal)" = "$(printf '700\n600')" ]

# Only regular files are taken, so a pipe can't hang a pass.
mkfifo pipe
mkdir folder
code=0
"$PROGRAM" -s state pipe folder 2> err || code=$?
[ "$code" = 1 ]
[ "$(wc -l < err)" = 2 ]

# flock(1) on the state folder keeps a pass out.
code=0
flock state "$PROGRAM" -s state app.log 2> err || code=$?
[ "$code" = 2 ]
grep -q 'another pass is running' err

# Logs in two folders keep their own totals, though each pass calls its log by the same name.
mkdir one two
for folder in one two; do echo 4222222222222 > $folder/app.log; done
for masked in 1 0; do
  for folder in one two; do
    report=$(cd $folder && "$PROGRAM" -s ../state app.log)
    [ "$report" = "app.log: $masked masked, 0 resumed, 1 in all, 0 bytes waiting" ]
  done
done

# On ext4, a new file gets a deleted one's inode. It's read from its top under any name, and keeps
# its place when it's renamed. That takes a disk that says when a file was created.
{ seq 2000; echo pan=4111111111111111; seq 2000; } > raw
if [ "$(stat -c %W raw)" != 0 ]; then
  for name in audit.log vendor.log vendor.log; do
    cp raw $name
    [ "$("$PROGRAM" -s reused $name)" = "$name: 1 masked, 0 resumed, 1 in all, 0 bytes waiting" ]
    mv $name moved
    [ "$("$PROGRAM" -s reused moved)" = 'moved: 0 masked, 0 resumed, 1 in all, 0 bytes waiting' ]
    sed 's/411111111111/************/' raw | cmp - moved
    rm moved
  done
fi

# The program reads 4 MB at a time. Here a read ends at each byte of an escape and of a card.
for offset in $(seq 0 31); do
  head -c $((4194304 - offset)) /dev/zero | tr '\0' x > wide.log
  printf '%s\n' '\u00224111%201111+1111%201111' >> wide.log
  "$PROGRAM" -s state wide.log | grep -q ': 1 masked, 0 resumed, 1 in all'
  [ "$(tail -c 30 wide.log)" = '\u0022****%20****+****%201111' ]
done

# The same for a field's name, which is spared just if it's whole.
echo 'field id' > ids.policy
for offset in $(seq 0 37); do
  head -c $((4194304 - offset)) /dev/zero | tr '\0' , > wide.log
  printf '%s\n' '"id": "4222222222222",x_id=4222222222222' >> wide.log
  "$PROGRAM" -s ids --policy ids.policy wide.log | grep -q ': 1 masked, .* 1 spared$'
  [ "$(tail -c 41 wide.log)" = '"id": "4222222222222",x_id=*********2222' ]
done

# A dry run makes no state folder, and says the same of what isn't a log.
printf 'id=4222222222222 4222222222222\n' > try.log
cp try.log before.log
report=$("$PROGRAM" -s untried --policy ids.policy --dry-run try.log pipe folder 2> tried) || true
[ "$report" = 'try.log: 1 masked, 0 resumed, 1 in all, 0 bytes waiting, 1 spared (dry run)' ]
[ ! -e untried ]
cmp try.log before.log
"$PROGRAM" -s state pipe folder 2>&1 | cmp - tried

# A read ends at each place in a card, or between it and the next, whose lead-up has it masked,
# even if it's spared.
echo 'issuer 42' > other.policy
for offset in $(seq 0 41); do
  head -c $((4194304 - offset)) /dev/zero | tr '\0' , > wide.log
  printf '%s\n' '4111111111111111;name=Jane Doe;other card=4222222222222' >> wide.log
  lead_up='**********1111;name=Jane Doe;other card='
  for policy in '' '--policy other.policy'; do
    line=$("$PROGRAM" -s untried $policy --dry-run --show 2 wide.log | sed -n 2p)
    [ "$line" = "wide.log:$((4194304 - offset + 42)): masked: $lead_up<number>" ]
  done
done
