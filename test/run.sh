#!/bin/sh
# Tests the output and exit codes of the built program, $PROGRAM. It runs in an empty folder.
set -eu

# Runs a command, saves what it prints in the files out and err, and checks its exit code.
expect_exit() {
  expected_code=$1
  shift
  code=0
  "$@" > out 2> err || code=$?
  if [ "$code" != "$expected_code" ]; then
    echo "$*: expected exit code $expected_code, but got $code: $(cat err)"
    exit 1
  fi
}

expect_text() {
  grep -qF -- "$2" "$1" || { echo "expected '$2' in $1, but got: $(cat "$1")"; exit 1; }
}

fleet="$(dirname "$0")/../examples/fleet.csv"

expect_exit 0 "$PROGRAM" "$fleet" west
expect_text out 'Yes: all traffic can leave west.'

expect_exit 1 "$PROGRAM" - east < "$fleet"
expect_text out 'cart-2  west   memory'

# A forecast that isn't a plain file is written another way, and has the same bytes.
expect_exit 1 "$PROGRAM" "$fleet" east --forecast plain.csv
cat plain.csv out > expected
"$PROGRAM" "$fleet" east --forecast /dev/stdout | cmp - expected

# The forecast can replace any file but the snapshot, however each of them is named.
cp "$fleet" own.csv
ln -s own.csv soft.csv
ln own.csv hard.csv
for snapshot in own.csv soft.csv hard.csv /dev/stdin -; do
  for forecast in own.csv "$PWD/own.csv" soft.csv hard.csv; do
    expect_exit 2 "$PROGRAM" "$snapshot" east --forecast "$forecast" < own.csv
    expect_text err 'the forecast would overwrite the snapshot'
    cmp "$fleet" own.csv
  done

  cp "$fleet" other.csv
  rm -f new.csv
  for forecast in other.csv new.csv; do
    expect_exit 1 "$PROGRAM" "$snapshot" east --forecast "$forecast" < own.csv
    cmp plain.csv "$forecast"
  done
done

# Nor can the routes replace it, or the forecast, whether or not that exists yet.
for snapshot in own.csv soft.csv /dev/stdin -; do
  for routes in own.csv "$PWD/own.csv" soft.csv hard.csv; do
    expect_exit 2 "$PROGRAM" "$snapshot" east --routes "$routes" < own.csv
    expect_text err 'the routes would overwrite the snapshot'
    cmp "$fleet" own.csv
  done
done

mkdir folder
ln -s folder linked
ln -s folder/new.csv near.csv
ln -s ../near.csv folder/far.csv
names="folder/new.csv linked/new.csv $PWD/folder/../folder/new.csv near.csv linked/far.csv"
for state in missing earlier; do
  [ "$state" = missing ] || echo "$state" > folder/new.csv
  for forecast in $names; do
    for routes in $names; do
      expect_exit 2 "$PROGRAM" "$fleet" east --forecast "$forecast" --routes "$routes"
      expect_text err 'the routes would overwrite the forecast'
      [ "$(cat folder/new.csv 2> /dev/null || echo missing)" = "$state" ]
    done
  done
done

ln folder/new.csv twin.csv
expect_exit 2 "$PROGRAM" "$fleet" east --forecast folder/new.csv --routes twin.csv
expect_text err 'the routes would overwrite the forecast'

# If one of them can't be saved, the other isn't saved or printed either.
for bad in no/x.csv folder /dev/full; do
  for good in folder/new.csv near.csv /dev/stdout; do
    expect_exit 2 "$PROGRAM" "$fleet" east --forecast "$good" --routes "$bad"
    cmp /dev/null out
    expect_exit 2 "$PROGRAM" "$fleet" east --forecast "$bad" --routes "$good"
    cmp /dev/null out
    expect_text folder/new.csv earlier
  done
done

# That holds even if the routes fail at the very end, as these do when no file may grow.
for routes in folder/new.csv near.csv; do
  printed=$(
    trap '' XFSZ
    ulimit -f 0
    "$PROGRAM" "$fleet" east --forecast /dev/stdout --routes "$routes" 2> /dev/null || echo "$?"
  )
  [ "$printed" = 2 ] || { echo "expected just exit code 2, but got: $printed"; exit 1; }
done

# The routes have the same bytes through a link that leads nowhere yet, or a pipe.
expect_exit 1 "$PROGRAM" "$fleet" east --routes -
mv out routes.csv
expect_text routes.csv 'cart,east,300,-150,150'
rm folder/new.csv
expect_exit 1 "$PROGRAM" "$fleet" east --forecast new.csv --routes near.csv
cmp routes.csv folder/new.csv
cmp plain.csv new.csv
cat plain.csv routes.csv > expected
"$PROGRAM" "$fleet" east --forecast /dev/stdout --routes - | cmp - expected

mkfifo first second
timeout 20 cat first second > piped &
expect_exit 1 timeout 20 "$PROGRAM" "$fleet" east --routes first --forecast second
wait
cat routes.csv plain.csv | cmp - piped

# Routes whose notes are lost are no answer. With no notes, standard error isn't needed.
expect_exit 2 sh -c '"$PROGRAM" "$1" west --routes - 2> /dev/full' sh "$fleet"
expect_exit 1 sh -c '"$PROGRAM" "$1" east --routes - 2> /dev/full' sh "$fleet"

# Unsafe routes that got through keep their warning, whichever output fails after them.
warning='Unsafe routes. Services with a server past a limit: 1.'
for outputs in 'tried.csv' 'near.csv' 'tried.csv --forecast /dev/stdout' '/dev/null --forecast no/x'; do
  expect_exit 2 sh -c '"$PROGRAM" "$1" east --try 100 --routes $2 > /dev/full' sh "$fleet" "$outputs"
  [ "$(sed 1d err)" = "$warning" ] || { echo "$outputs: no warning in: $(cat err)"; exit 1; }
done

# So do the first rows of routes whose reader stops early.
{
  head -n 1 "$fleet"
  seq 50000 | sed 's/.*/a&,s&,e,100,60,8,1,0\nb&,s&,w,100,60,8,1,0/'
} > many.csv
warning='Unsafe routes. Services with a server past a limit: 50000.'
"$PROGRAM" many.csv e --try 100 --routes - 2> err | head -n 3 > piped
expect_text piped 's1,w,60,60,120'
expect_text err "$warning"

timeout 20 head -n 3 first > piped &
expect_exit 2 timeout 20 "$PROGRAM" many.csv e --try 100 --routes first
wait
expect_text piped 's1,w,60,60,120'
expect_text err "$warning"

# A tried shift can give a load that's too large for 64 bits.
{
  head -n 1 "$fleet"
  echo tiny,s,w,0.001,0,1,0,0
  seq 4700000 | sed 's/$/,s,e,0,2000000,0,0,0/'
} | expect_exit 1 "$PROGRAM" - e --try 100 --forecast /dev/null
expect_text out ' 940000000000000000.0%    unbounded  940000000000000000.0%'

expect_exit 2 "$PROGRAM" missing east
expect_text err 'no such file or folder'

ln -s missing broken
expect_exit 2 "$PROGRAM" broken east --routes unused.csv
expect_text err 'no such file or folder'

printf '\377\n' > binary
expect_exit 2 "$PROGRAM" binary east
expect_text err "isn't UTF-8"

expect_exit 0 "$PROGRAM" --help
expect_text out usage
