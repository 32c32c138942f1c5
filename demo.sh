#!/bin/sh
# A few seconds at a very short lift. Usage: ./demo.sh PROGRAM
set -eu
program=$1
folder=$(mktemp -d)
trap 'rm -r "$folder"' EXIT

lane() {
  "$program" lane "$folder/memory" --number "$1" --ride 3s --descent 2s --turnstile 1s
}

mkfifo "$folder/reader1" "$folder/reader2"
lane 1 < "$folder/reader1" &
lane 2 < "$folder/reader2" &
exec 3> "$folder/reader1" 4> "$folder/reader2"

printf '\nHeidi goes through lane 1, and hands her pass back to Peter in lane 2.\n'
printf '4711\nturned\n' >&3
sleep 1.2
echo 4711 >&4
sleep 0.3

printf '\nOne pass is shown at both lanes together, and nobody moves.\n'
echo 8005 >&3
echo 8005 >&4
sleep 1.5

printf '\nIts owner tries again, and has lost nothing.\n'
printf '8005\nturned\n' >&4
sleep 0.3

printf '\nThree coaches of 500 arrive at lanes 3 to 5, and the buckets split.\n'
"$program" check "$folder/memory"
coaches=
for number in 3 4 5; do
  seq "${number}0001" "${number}0500" | awk '{ print; print "turned" }' | lane "$number" > /dev/null &
  coaches="$coaches $!"
done
wait $coaches
"$program" check "$folder/memory"
sleep 3

printf '\nHeidi has skied down.\n'
printf '4711\nturned\n' >&3
exec 3>&- 4>&-
wait
