#!/bin/sh
# Tests the output and exit codes of the built program, $PROGRAM. It runs in an empty folder.
set -eu

# Runs a command, saves what it prints in the files out and err, and checks its exit code.
expect_exit() {
  expected_code=$1
  shift
  code=0
  "$@" > out 2> err || code=$?
  if [ "$code" != "$expected_code" ]; then
    echo "$*: expected exit code $expected_code, but got $code: $(cat err)"
    exit 1
  fi
}

expect_text() {
  grep -qF -- "$2" "$1" || { echo "expected '$2' in $1, but got: $(cat "$1")"; exit 1; }
}

valley=$(dirname "$0")/../examples/valley
ends="--from 500075,4100550 --to 501725,4100575"

expect_exit 0 "$PROGRAM" "$valley" $ends --width 30
expect_text out '4 corridors'

# The best route that's known costs about 1,347,000, and the next-best way through 1,362,000.
cheapest=$(awk '$1 == "1" { gsub(",", "", $2); print $2; exit }' out)
[ "$cheapest" -le 1350000 ] || { echo "the cheapest route costs $cheapest"; exit 1; }

# The README's rounded routes.
expect_exit 0 "$PROGRAM" "$valley" $ends --width 30 --round 1
expect_text out '1      1,347,886       1,771      3       6  cost'
expect_text out 'bend 1  500219.00  4100435.00      31.0'
[ ! -s err ] || { echo "unexpected warnings: $(cat err)"; exit 1; }

# The route has 4 owners as it's found, and the nearest round point would make that 6.
expect_exit 0 "$PROGRAM" "$valley" --from 500425,4100300 --to 501175,4100700 --width 30 \
  --spacing 50 --routes 1 --round 50
expect_text out 'bend 1  501000.00  4100700.00'
expect_text out '  5  cost, length, bends, owners'

# Once they're rounded, a route that wasn't chosen at first beats one that was, of 1,654,483.
expect_exit 0 "$PROGRAM" "$valley" --from 500200,4101050 --to 501450,4100425 --width 20 \
  --spacing 50 --round 50
expect_text out '1,361,164       1,874      4       5'

# The README's line, with its second bend at the given place.
fence() {
  echo line,easting,northing
  printf 'fence,%s\n' 500075.00,4100550.00 500305.52,4100254.14 "$1" 501725.00,4100575.00
}

fence 500850,4100150 > mine.csv
expect_exit 0 "$PROGRAM" "$valley" --width 30 --lines mine.csv
expect_text out 'fence  1,380,386       1,902      2       6  sound'

fence 500850,4100200 > mine.csv
expect_exit 4 "$PROGRAM" "$valley" --width 30 --lines mine.csv
expect_text out 'Leg 3 touches a wetland at 501162.50,4100362.50.'

ln mine.csv also-mine.csv
expect_exit 2 "$PROGRAM" "$valley" --width 30 --lines mine.csv --map also-mine.csv
expect_text err overwrite

expect_exit 1 "$PROGRAM" "$valley" $ends --width 150 --max-bend 0
expect_text err 'no route was found'

expect_exit 2 "$PROGRAM" missing $ends --width 30
expect_text err 'no such file or folder'

# A link names the same file, even before that file exists.
quick="$ends --width 30 --routes 1 --spacing 100"
ln -s routes.csv link
expect_exit 2 "$PROGRAM" "$valley" $quick --save routes.csv --map link
expect_text err overwrite
[ ! -e routes.csv ] || { echo "a refused run wrote routes.csv"; exit 1; }

ln -s circle circle
expect_exit 3 "$PROGRAM" "$valley" $quick --save circle
expect_exit 2 "$PROGRAM" "$valley" $quick --map circle
expect_exit 3 "$PROGRAM" "$valley" $quick --save /dev/full

expect_exit 0 "$PROGRAM" --help
expect_text out usage
