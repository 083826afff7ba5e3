#!/bin/sh
# Tries each command of the built program, $PROGRAM, on real files. It runs in an empty folder.
set -eu

# Runs the program, and checks its exit code and all that it prints.
expect() {
  expected_code=$1
  expected_output=$2
  shift 2
  code=0
  output=$("$PROGRAM" "$@") || code=$?
  if [ "$code" != "$expected_code" ] || [ "$output" != "$(printf "$expected_output")" ]; then
    echo "$*: exited with $code, and printed: $output"
    exit 1
  fi
}

expect 0 '' lists/answers create
printf 'tap\ntaps\ntop\ntops\n' > words
expect 0 'added 4, removed 0' lists/answers add --from words
expect 0 'added 0, removed 1' lists/answers remove taps
expect 1 'no taps\nyes tops' lists/answers has taps tops
expect 3 '' typo has tap
expect 0 'tap\ntop\ntops' lists/answers list
expect 0 'tap\ntop' lists/answers fill 't?p'
expect 0 'top\ntops' lists/answers rack 'sot?'
expect 0 '' lists/answers compact
expect 0 'ok' lists/answers check
printf '+tip\n-tops\n' > changes
expect 0 'added 1, removed 1' lists/answers apply changes
expect 0 'tap\ntip\ntop' lists/answers list

# A file's name is printed byte for byte, even if it isn't UTF-8.
latin_name=$(printf 'caf\351.txt')
printf '+tops' > "$latin_name"
expect 0 'caf\351.txt: added 1, removed 0\nchanges: added 0, removed 1' \
  lists/answers apply "$latin_name" changes

# An argument that isn't UTF-8 is refused, and isn't taken for the letters that it's escaped as.
for command in add remove has fill rack 'has --loose' 'fill --loose' 'rack --loose'; do
  expect 2 '' lists/answers $command "$(printf 'caf\351')"
done
escape_letter=$(printf '\364\217\273\251')
expect 0 'added 1, removed 0' lists/answers add "$escape_letter"
expect 0 "$escape_letter" lists/answers fill '?'
