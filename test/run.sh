#!/bin/sh
# Runs the built program, $PROGRAM, on the longer example that README.md names.
set -eu
example="$(dirname "$0")/../examples/ferry.txt"

"$PROGRAM" "$example" -o sheets > report
grep -q '36 lines, 13 topics, 4 with no route to an ending' report
grep -q '32 aboard  *29 fare  *must pass, branches meet' report
grep -q '26 knees  *25 riddle_lost  *inescapable loop 1' report
grep -q '36 discount  *-  *unreachable' report
test "$(ls sheets | tr '\n' ' ')" = 'sheet-1.svg sheet-2.svg sheet-3.svg '

"$PROGRAM" "$example" -o sheets --lines 100 > report
test "$(ls sheets | tr '\n' ' ')" = 'sheet-1.svg sheet-2.svg '

# A link isn't a leftover, wherever it leads, and the real ones are still removed.
"$PROGRAM" "$example" -o linked > report
ln -s ../report linked/sheet-10.svg
ln -s sheet-11.svg linked/sheet-11.svg
"$PROGRAM" "$example" -o linked --lines 100 > report
test "$(LC_ALL=C ls linked | tr '\n' ' ')" = 'sheet-1.svg sheet-10.svg sheet-11.svg sheet-2.svg '

# If something else has a name that's needed, the first such name is given, and nothing changes.
for plant in 'touch' 'mkdir' 'mkfifo' 'cp sheets/sheet-1.svg' 'ln -s ../sheets/sheet-2.svg' 'ln -s x'
do
  rm -rf taken
  "$PROGRAM" "$example" -o taken --lines 1 > report
  rm taken/sheet-2.svg
  $plant taken/sheet-2.svg
  echo mine > taken/sheet-3.svg
  before=$(ls -Ail taken)
  code=0
  "$PROGRAM" "$example" -o taken/ > report 2> error || code=$?
  test "$code" = 3
  test ! -s report
  test "$(ls -Ail taken)" = "$before"
  test "$(cat error)" = "dialogue-sheets: taken/sheet-2.svg: this isn't a sheet that was saved under\
 that name, so nothing was saved"
done

code=0
"$PROGRAM" missing 2> error || code=$?
test "$code" = 2
grep -q 'no such file or folder' error
