#!/bin/sh
# Tests the output and exit codes of the built program, $PROGRAM. Each check runs in an empty folder
# of its own, and makes the files and pipes that it needs.
set -eu

fleet="$(cd "$(dirname "$0")/.." && pwd)/examples/fleet.csv"

# Runs a command, saves what it prints in the files out and err, and checks its exit code.
expect_exit() {
  expected_code=$1
  shift
  code=0
  "$@" > out 2> err || code=$?
  if [ "$code" != "$expected_code" ]; then
    echo "$*: expected exit code $expected_code, but got $code: $(cat err)"
    exit 1
  fi
}

expect_text() {
  grep -qF -- "$2" "$1" || { echo "expected '$2' in $1, but got: $(cat "$1")"; exit 1; }
}

# Saves the example's outputs for east as report.txt, forecast.csv and routes.csv, to compare with.
save_usual_outputs() {
  expect_exit 1 "$PROGRAM" "$fleet" east --forecast forecast.csv
  mv out report.txt
  expect_exit 1 "$PROGRAM" "$fleet" east --routes -
  mv out routes.csv
  expect_text routes.csv 'cart,east,300,-150,150'
}

# Makes own.csv, a snapshot that's also called soft.csv and hard.csv.
make_linked_snapshot() {
  cp "$fleet" own.csv
  ln -s own.csv soft.csv
  ln own.csv hard.csv
}

# Makes near.csv, a link to folder/new.csv, which doesn't exist yet.
make_linked_output() {
  mkdir folder
  ln -s folder/new.csv near.csv
}

answers_from_a_file_or_stdin() {
  expect_exit 0 "$PROGRAM" "$fleet" west
  expect_text out 'Yes: all traffic can leave west.'

  expect_exit 1 "$PROGRAM" - east < "$fleet"
  expect_text out 'cart-2  west   memory'
}

has_help() {
  expect_exit 0 "$PROGRAM" --help
  expect_text out usage
}

shows_a_load_too_large_for_64_bits() {
  {
    head -n 1 "$fleet"
    echo tiny,s,w,0.001,0,1,0,0
    seq 4700000 | sed 's/$/,s,e,0,2000000,0,0,0/'
  } | expect_exit 1 "$PROGRAM" - e --try 100 --forecast /dev/null
  expect_text out ' 940000000000000000.0%    unbounded  940000000000000000.0%'
}

refuses_a_missing_or_binary_snapshot() {
  expect_exit 2 "$PROGRAM" missing east
  expect_text err 'no such file or folder'

  ln -s missing broken
  expect_exit 2 "$PROGRAM" broken east --routes unused.csv
  expect_text err 'no such file or folder'

  printf '\377\n' > binary
  expect_exit 2 "$PROGRAM" binary east
  expect_text err "isn't UTF-8"
}

forecast_replaces_any_file_but_the_snapshot() {
  save_usual_outputs
  make_linked_snapshot
  for snapshot in own.csv soft.csv hard.csv /dev/stdin -; do
    for forecast in own.csv "$PWD/own.csv" soft.csv hard.csv; do
      expect_exit 2 "$PROGRAM" "$snapshot" east --forecast "$forecast" < own.csv
      expect_text err 'the forecast would overwrite the snapshot'
      cmp "$fleet" own.csv
    done

    cp "$fleet" other.csv
    rm -f new.csv
    for forecast in other.csv new.csv; do
      expect_exit 1 "$PROGRAM" "$snapshot" east --forecast "$forecast" < own.csv
      cmp forecast.csv "$forecast"
    done
  done
}

routes_never_replace_the_snapshot() {
  make_linked_snapshot
  for snapshot in own.csv soft.csv /dev/stdin -; do
    for routes in own.csv "$PWD/own.csv" soft.csv hard.csv; do
      expect_exit 2 "$PROGRAM" "$snapshot" east --routes "$routes" < own.csv
      expect_text err 'the routes would overwrite the snapshot'
      cmp "$fleet" own.csv
    done
  done
}

routes_never_replace_the_forecast() {
  make_linked_output
  ln -s folder linked
  ln -s ../near.csv folder/far.csv
  names="folder/new.csv linked/new.csv $PWD/folder/../folder/new.csv near.csv linked/far.csv"
  for state in missing earlier; do
    [ "$state" = missing ] || echo "$state" > folder/new.csv
    for forecast in $names; do
      for routes in $names; do
        expect_exit 2 "$PROGRAM" "$fleet" east --forecast "$forecast" --routes "$routes"
        expect_text err 'the routes would overwrite the forecast'
        [ "$(cat folder/new.csv 2> /dev/null || echo missing)" = "$state" ]
      done
    done
  done

  ln folder/new.csv twin.csv
  expect_exit 2 "$PROGRAM" "$fleet" east --forecast folder/new.csv --routes twin.csv
  expect_text err 'the routes would overwrite the forecast'
}

one_failed_output_stops_the_other() {
  make_linked_output
  echo earlier > folder/new.csv
  for bad in no/x.csv folder /dev/full; do
    for good in folder/new.csv near.csv /dev/stdout; do
      expect_exit 2 "$PROGRAM" "$fleet" east --forecast "$good" --routes "$bad"
      cmp /dev/null out
      expect_exit 2 "$PROGRAM" "$fleet" east --forecast "$bad" --routes "$good"
      cmp /dev/null out
      expect_text folder/new.csv earlier
    done
  done

  # That holds even if the routes fail at the very end, as these do when no file may grow.
  for routes in folder/new.csv near.csv; do
    printed=$(
      trap '' XFSZ
      ulimit -f 0
      "$PROGRAM" "$fleet" east --forecast /dev/stdout --routes "$routes" 2> /dev/null || echo "$?"
    )
    [ "$printed" = 2 ] || { echo "expected just exit code 2, but got: $printed"; exit 1; }
  done
}

# An output that isn't a plain file is written another way.
outputs_are_the_same_on_stdout() {
  save_usual_outputs
  cat forecast.csv report.txt > expected
  "$PROGRAM" "$fleet" east --forecast /dev/stdout | cmp - expected
  cat forecast.csv routes.csv > expected
  "$PROGRAM" "$fleet" east --forecast /dev/stdout --routes - | cmp - expected
}

outputs_are_the_same_through_a_new_link() {
  save_usual_outputs
  make_linked_output
  expect_exit 1 "$PROGRAM" "$fleet" east --forecast new.csv --routes near.csv
  cmp routes.csv folder/new.csv
  cmp forecast.csv new.csv
}

outputs_are_the_same_through_pipes() {
  save_usual_outputs
  mkfifo first second
  timeout 20 cat first second > piped &
  expect_exit 1 timeout 20 "$PROGRAM" "$fleet" east --routes first --forecast second
  wait
  cat routes.csv forecast.csv | cmp - piped
}

# With no notes, standard error isn't needed.
routes_whose_notes_are_lost_are_no_answer() {
  expect_exit 2 sh -c '"$PROGRAM" "$1" west --routes - 2> /dev/full' sh "$fleet"
  expect_exit 1 sh -c '"$PROGRAM" "$1" east --routes - 2> /dev/full' sh "$fleet"
}

routes_keep_their_warning_if_a_later_output_fails() {
  make_linked_output
  echo earlier > folder/new.csv
  warning='Unsafe routes. Services with a server past a limit: 1.'
  for outputs in tried.csv near.csv 'tried.csv --forecast /dev/stdout' '/dev/null --forecast no/x'; do
    expect_exit 2 sh -c '"$PROGRAM" "$1" east --try 100 --routes $2 > /dev/full' sh "$fleet" "$outputs"
    [ "$(sed 1d err)" = "$warning" ] || { echo "$outputs: no warning in: $(cat err)"; exit 1; }
  done
}

routes_keep_their_warning_if_their_reader_stops() {
  {
    head -n 1 "$fleet"
    seq 50000 | sed 's/.*/a&,s&,e,100,60,8,1,0\nb&,s&,w,100,60,8,1,0/'
  } > many.csv
  warning='Unsafe routes. Services with a server past a limit: 50000.'
  "$PROGRAM" many.csv e --try 100 --routes - 2> err | head -n 3 > piped
  expect_text piped 's1,w,60,60,120'
  expect_text err "$warning"

  mkfifo pipe
  timeout 20 head -n 3 pipe > piped &
  expect_exit 2 timeout 20 "$PROGRAM" many.csv e --try 100 --routes pipe
  wait
  expect_text piped 's1,w,60,60,120'
  expect_text err "$warning"
}

# Runs the check with this name. If it fails, the script ends, and that's the last name it printed.
check() {
  echo "$1"
  mkdir "$1"
  (cd "$1"; "$1")
}

check answers_from_a_file_or_stdin
check has_help
check shows_a_load_too_large_for_64_bits
check refuses_a_missing_or_binary_snapshot
check forecast_replaces_any_file_but_the_snapshot
check routes_never_replace_the_snapshot
check routes_never_replace_the_forecast
check one_failed_output_stops_the_other
check outputs_are_the_same_on_stdout
check outputs_are_the_same_through_a_new_link
check outputs_are_the_same_through_pipes
check routes_whose_notes_are_lost_are_no_answer
check routes_keep_their_warning_if_a_later_output_fails
check routes_keep_their_warning_if_their_reader_stops
