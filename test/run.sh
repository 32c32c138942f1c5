#!/bin/sh
# Runs the built program as one lane after another.
set -eu

signals() { "$PROGRAM" lane memory --number "$1" --ride 6m --descent 4m | cut -d ' ' -f 4 | xargs; }

test "$(printf '7\nturned\n8\ncancel\n' | signals 1)" = 'OPEN PASSED OPEN CLOSE FREE'
printf '7\n8\nturned\n' > input
test "$(signals 2 < input)" = 'STOP OPEN PASSED'

# The odd passes' bucket is cut off, and then the even passes' split takes its page.
rides() { seq "$@" | awk '{ print; print "turned" }'; }
rides 100 139 | signals 3 > /dev/null
truncate -s 12288 memory
rides 200 2 260 | signals 3 > /dev/null
test "$(wc -c < memory)" -gt 16384
test "$(printf '7\n8\n' | signals 4)" = 'FAULT STOP'
