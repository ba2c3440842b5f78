#!/bin/sh
# Tests the output and exit codes of the built program, $PROGRAM. It runs in an empty folder.
set -eu

# Runs a command, saves what it prints in the files out and err, and checks its exit code.
expect_exit() {
  expected_code=$1
  shift
  code=0
  "$@" > out 2> err || code=$?
  if [ "$code" != "$expected_code" ]; then
    echo "$*: expected exit code $expected_code, but got $code: $(cat err)"
    exit 1
  fi
}

expect_text() {
  grep -qF -- "$2" "$1" || { echo "expected '$2' in $1, but got: $(cat "$1")"; exit 1; }
}

fleet="$(dirname "$0")/../examples/fleet.csv"

expect_exit 0 "$PROGRAM" "$fleet" west
expect_text out 'Yes: all traffic can leave west.'

expect_exit 1 "$PROGRAM" - east < "$fleet"
expect_text out 'cart-2  west   memory'

# A forecast that isn't a plain file is written another way, and has the same bytes.
expect_exit 1 "$PROGRAM" "$fleet" east --forecast plain.csv
cat plain.csv out > expected
"$PROGRAM" "$fleet" east --forecast /dev/stdout | cmp - expected

# The forecast can replace any file but the snapshot, however each of them is named.
cp "$fleet" own.csv
ln -s own.csv soft.csv
ln own.csv hard.csv
for snapshot in own.csv soft.csv hard.csv /dev/stdin -; do
  for forecast in own.csv "$PWD/own.csv" soft.csv hard.csv; do
    expect_exit 2 "$PROGRAM" "$snapshot" east --forecast "$forecast" < own.csv
    expect_text err 'the forecast would overwrite the snapshot'
    cmp "$fleet" own.csv
  done

  cp "$fleet" other.csv
  rm -f new.csv
  for forecast in other.csv new.csv; do
    expect_exit 1 "$PROGRAM" "$snapshot" east --forecast "$forecast" < own.csv
    cmp plain.csv "$forecast"
  done
done

# A tried shift can give a load that's too large for 64 bits.
{
  head -n 1 "$fleet"
  echo tiny,s,w,0.001,0,1,0,0
  seq 4700000 | sed 's/$/,s,e,0,2000000,0,0,0/'
} | expect_exit 1 "$PROGRAM" - e --try 100 --forecast /dev/null
expect_text out ' 940000000000000000.0%    unbounded  940000000000000000.0%'

expect_exit 2 "$PROGRAM" missing east
expect_text err 'no such file or folder'

printf '\377\n' > binary
expect_exit 2 "$PROGRAM" binary east
expect_text err "isn't UTF-8"

expect_exit 0 "$PROGRAM" --help
expect_text out usage
