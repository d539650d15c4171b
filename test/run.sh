#!/bin/sh
# Tries the built program, $PROGRAM, on real files.
set -eu

printf 'paid with 4111 1111 1111 1111\nunfinished 4222222222222' > app.log
[ "$("$PROGRAM" app.log)" = 'app.log: 1 found, 24 bytes waiting' ]

# Only regular files are taken, so a pipe can't hang a pass.
mkfifo pipe
mkdir folder
code=0
"$PROGRAM" pipe folder 2> err || code=$?
[ "$code" = 1 ]
[ "$(wc -l < err)" = 2 ]
