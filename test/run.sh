#!/bin/sh
# Runs the built program, $PROGRAM, in an empty folder.
set -eu

printf 'term,kind,broader,level\nTeen,rating,,1\nGore,warning,,\n' > terms.csv
printf 'tag,term,fandom\nblood,Gore,\n' > synonyms.csv
echo '[{"id": "1", "title": "T", "author": "Ann", "rating": "teen", "tags": ["blood"]}]' > stories.json
"$PROGRAM" stories.json --terms terms.csv --synonyms synonyms.csv --limit 1 --out out
grep -q '"name": "Gore"' out/import.json
