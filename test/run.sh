#!/bin/sh
# Runs the built program, $PROGRAM, on the example. It starts in an empty folder.
set -eu

example=$(dirname "$0")/../example

# Takes the expected exit code, the stories, the limit, the output folder and any answers.
run() {
  code=0
  "$PROGRAM" "$2" --terms "$example/terms.csv" --synonyms "$example/synonyms.csv" \
    --limit "$3" --out "$4" ${5:+--answers "$5"} > printed 2>&1 || code=$?
  [ "$code" = "$1" ] || { echo "expected exit code $1, but got $code: $(cat printed)"; exit 1; }
}

expect_text() {
  grep -qF -- "$2" "$1" || { echo "expected '$2' in $1, but got: $(cat "$1")"; exit 1; }
}

run 1 "$example/stories.json" 5 first
expect_text printed '2 exported, 2 held'
expect_text first/import.json '"name": "Gore"'
expect_text first/notes/ann-lee.txt '"platonic Sam/Steve" → Sam Wilson & Steve Rogers'
expect_text first/notes/ann-lee.txt "\"None\" isn't used on the new archive."
expect_text first/notes/moth-writes.txt '"spiders" looks like a content warning'

run 3 "$example/stories.json" 5 first
expect_text printed 'already exists'

# The held stories go through once their author has mended them.
sed 's/"spiders"/"gore"/; s/"road trip"/"h\/c"/' first/held.json > mended.json
run 0 mended.json 5 second
expect_text printed '2 exported, 0 held'

# Or the original stories go through together, with their authors' answers.
run 0 "$example/stories.json" 5 answered "$example/answers.csv"
expect_text printed '4 exported, 0 held'
expect_text answered/import.json '"name": "Coffee Shop AU"'
expect_text answered/notes/ann-lee.txt '"Sam" → Sam Winchester (your answer)'
expect_text answered/notes/moth-writes.txt '"spiders" was dropped (your answer)'
