#!/bin/sh
# Runs the built program as one lane after another, on a pipe and on a file.
set -eu

keywords() {
  "$PROGRAM" lane memory --number "$1" --ride 6m --descent 4m | cut -d ' ' -f 4 | xargs
}

test "$(printf '7\nturned\n8\ncancel\n' | keywords 1)" = 'OPEN PASSED OPEN CLOSE FREE'
printf '7\n8\nturned\n' > input
test "$(keywords 2 < input)" = 'STOP OPEN PASSED'
