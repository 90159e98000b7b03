#!/bin/sh
# Tests the output and exit codes of the built program, $PROGRAM. It runs in an empty folder.
set -eu

# Runs a command, saves what it prints in the files out and err, and checks its exit code.
expect_exit() {
  expected_code=$1
  shift
  code=0
  "$@" > out 2> err || code=$?
  if [ "$code" != "$expected_code" ]; then
    echo "$*: expected exit code $expected_code, but got $code: $(cat err)"
    exit 1
  fi
}

expect_text() {
  grep -qF -- "$2" "$1" || { echo "expected '$2' in $1, but got: $(cat "$1")"; exit 1; }
}

echo '{"hello": "Hello, {name}"}' > en.json
expect_exit 0 "$PROGRAM" make en.json -o xa.json
expect_text xa.json 'Ḣẽẽẽḻḻǒǒ, {name}⟧'

# What make wrote passes check, until it loses its closing mark.
sed -n 's/.*"\(⟦.*⟧\)".*/\1/p' xa.json | sed 's/{name}/Ann Lee/' > screen.txt
expect_text screen.txt 'Ann Lee⟧'
expect_exit 0 "$PROGRAM" check en.json screen.txt
sed 's/ee⟧//' screen.txt | expect_exit 1 "$PROGRAM" check en.json -
expect_text out 'hello has no closing mark'
expect_text err '1 finding in'

ln -s en.json link.json
expect_exit 2 "$PROGRAM" make en.json -o link.json
expect_text err 'would overwrite the catalog'

expect_exit 0 "$PROGRAM" --help
expect_text out usage
