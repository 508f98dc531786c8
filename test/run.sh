#!/bin/sh
# Tries the built program, $PROGRAM. It runs in an empty folder.
set -eu

expect_text() {
  grep -qF -- "$1" out || { echo "expected '$1', but the output ends:"; tail -n 20 out; exit 1; }
}

"$PROGRAM" --help > out
expect_text usage

# The reply to each line arrives before the next is sent.
mkfifo typed shown
"$PROGRAM" < typed > shown &
exec 3> typed 4< shown
echo undo >&3
timeout 20 grep -q 'nothing to undo' <&4
exec 3>&-
wait $!

# The longest cycle that the wheels allow is 27,720 beats. Here the snare is right for all of them.
printf '%s\n' 'tune 7' 's s 3 2' 's s 5 4' 'm s 10 5' 'm c 7 1' 'm c 8 1' 'm c 9 1' 'm c 11 1' \
  'hint snare' | "$PROGRAM" > out
expect_text 'The snare already matches the card.'

# Fill judges a drum over that whole cycle too.
printf '%s\n' 'tune 7' 'm c 7 1' 'm c 8 1' 'm c 9 1' 'm c 11 1' 'fill snare' 'fill snare' \
  'fill cymbal' 'fill bass' | "$PROGRAM" > out
expect_text 'The snare already matches the card.'
expect_text 'The carousel turns!'

# Bytes that aren't text, and then a line of two megabytes.
{
  printf '\377\000\033[2J\n'
  printf 'strike bass 4'
  yes ' 1' | head -n 1000000 | tr -d '\n'
  printf '\nstrike snare 6 3\n'
} | "$PROGRAM" > out
expect_text "I don't understand that."
expect_text 'The carousel turns!'

# Composing always ends, and every card fits in 80 columns.
for level in easy medium hard; do seq -f "random $level %g" 1000; done | "$PROGRAM" > out
[ "$(grep -c '^== A card from the attic' out)" = 3000 ]
[ "$(awk 'length > 80' out | wc -l)" -eq 0 ]

# Without --save, no file was made.
[ "$(echo $(ls -A))" = 'out shown typed' ]

# A long sitting comes back whole, and can be undone to its start.
{
  for number in $(seq 100); do printf 'random hard %s\ns b 4 1\n' "$number"; done
  for _ in $(seq 100); do printf 's s 12 1 2 3 4 5 6 7 8 9 10 11\nclear\n'; done
} | "$PROGRAM" --save book > out
{ yes undo | head -n 202; echo attic; } | "$PROGRAM" --save book > out
[ "$(grep -c 'nothing to undo' out)" = 1 ]
[ "$(grep -c ': started$' out)" = 99 ]

# Someone else's file is refused without being read whole. This one is sparse.
truncate -s 64G film
code=0
"$PROGRAM" --save film < /dev/null 2> out || code=$?
rm film
[ "$code" = 1 ]
expect_text "isn't a whole saved game"

# Starts a run on the file `rivals`, which types a line once the file `go` is there.
start_rival() {
  {
    timeout 60 sh -c 'until [ -e go ]; do sleep 0.01; done'
    echo "$2"
  } | {
    code=0
    "$PROGRAM" --save rivals > "out.$1" 2> "error.$1" || code=$?
    echo "$code" > "code.$1"
  } &
  timeout 20 sh -c "until grep -qs '^Pins: ' out.$1; do sleep 0.01; done"
}

# Of eight runs that save at once, one is answered and kept, and the others give way.
for number in $(seq 8); do start_rival "$number" "random easy $number"; done
touch go
wait
[ "$(sort code.* | tr -d '\n')" = 01111111 ]
[ "$(cat error.* | grep -c '"rivals" has changed')" = 7 ]
"$PROGRAM" --save rivals < /dev/null > out
[ "$(grep -h '^To find it again' out.*)" = "$(grep '^To find it again' out)" ]

# A huge file that takes the save's place isn't read whole either.
rm go
start_rival late hint
truncate -s 64G rivals
touch go
wait
size=$(wc -c < rivals)
rm rivals
[ "$size" -eq 68719476736 ]
[ "$(cat code.late)" = 1 ]
grep -q '"rivals" has changed' error.late
