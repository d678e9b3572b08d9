#!/bin/sh
# Plays the built program, $PROGRAM, in an empty folder.
set -eu

# A whole game at the deepest search, with each hint played as it arrives through a pipe. It would
# hang if a prompt were held back, so it has a time limit.
mkfifo moves
timeout 50 "$PROGRAM" --seed 18446744073709551615 --level hard < moves | tee game |
  while IFS= read -r line; do
    case $line in
      'Your move?') if [ -n "${hint:-}" ]; then echo "$hint"; hint=; else echo hint; fi ;;
      'Undo, swap, save or quit?') echo quit ;;
      'Try: '*) hint=${line#Try: } ;;
    esac
  done > moves
grep -q '^The ferry sails!$' game
if grep "can't park at" game; then exit 1; fi

# A line of ten million bytes, and one that isn't UTF-8, are just mistakes. CR LF ends a line, and
# so does the end of the input.
{ head -c 10000000 /dev/zero | tr '\0' x; printf '\n\377\000\ncar A1\r\nquit'; } > input
"$PROGRAM" --seed 7 < input > out
test "$(grep -c '^Type one of these' out)" = 2
grep -q '^You park a car at A1' out

# Input that can't be read isn't taken for quitting, and output that's lost isn't a success, even
# if it was lost at the flush before a search.
code=0; "$PROGRAM" --seed 7 < . > out 2> errors || code=$?
test "$code" = 1
grep -q 'standard input' errors
code=0; "$PROGRAM" --seed 7 --second < /dev/null > /dev/full 2> errors || code=$?
test "$code" = 101
grep -q 'standard output' errors

# A link doesn't lead a save or a load out of the working folder, and a named pipe isn't waited for.
printf 'save outside\n' | "$PROGRAM" --seed 7 > out
cp outside.ferry before
mkdir inner
cd inner
ln -s ../outside.ferry link.ferry
mkfifo pipe.ferry
for name in link pipe; do
  for line in "save $name" "save $name anyway"; do
    echo "$line" | timeout 20 "$PROGRAM" --seed 8 | grep "^Couldn't save $name.ferry.$" > out
  done
  code=0; timeout 20 "$PROGRAM" --load $name < /dev/null > out 2> errors || code=$?
  test "$code" = 1
  test ! -s out
  grep -q "$name.ferry" errors
done
cd ..
cmp outside.ferry before

# A file has no longest length: ten million blank lines are counted, and so is a long bad one.
{ cat outside.ferry; head -c 10000000 /dev/zero | tr '\0' '\n'; echo 'you car A1'; } > long.ferry
echo moves | "$PROGRAM" --load long > out
grep -q '^you car A1$' out
cat input >> long.ferry
code=0; "$PROGRAM" --load long < /dev/null > out 2> errors || code=$?
test "$code" = 1
grep -q 'long.ferry: line 10000005:' errors

# A save reads all of such a file, and leaves it alone.
cp long.ferry before
printf 'car A1\nsave long\n' | "$PROGRAM" --seed 7 > out
grep -q '^Not saved' out
cmp long.ferry before
