#!/bin/sh
# Converts far more than a circle would have: 20,000 stories of 30 tags by 1,000 authors, and one
# more with every one of 20,000 terms.
set -eu

awk 'BEGIN {
  print "term,kind,broader,level\nTeen,rating,,1\nGore,warning,,\nTheme 0,theme,,"
  for (i = 1; i < 20000; i++) print "Theme " i ",theme,Theme " int((i - 1) / 4) ","
}' > terms.csv
awk 'BEGIN {
  print "tag,term,fandom"
  for (i = 0; i < 20000; i++) print "nick " i ",Theme " i ","
}' > synonyms.csv
awk 'function story(id, count, stride,   t) {
  printf "{\"id\":\"%d\",\"title\":\"T\",\"author\":\"A%d\",\"rating\":\"teen\",", id, id % 1000
  printf "\"tags\":[\"tw: gore\",\"no beta\""
  for (t = 0; t < count; t++) printf ",\"nick %d\"", (id + t * stride) % 20000
  printf "]}"
}
BEGIN {
  printf "["
  for (i = 0; i < 20000; i++) { story(i, 28, 613); print "," }
  story(20000, 20000, 1)
  print "]"
}' > stories.json

"$PROGRAM" stories.json --terms terms.csv --synonyms synonyms.csv --limit 10 --out out > printed
[ "$(cat printed)" = '20001 exported, 0 held' ]
[ "$(grep -c '"name": "Gore"' out/import.json)" = 20001 ]
[ "$(ls out/notes | wc -l)" -eq 1000 ]
awk '/"id":/ { tags = 0 } /"name":/ { if (++tags > 10) exit 1 }' out/import.json

# Then with every kind of answer for each story, and with 30,000 for the last.
awk 'BEGIN {
  print "id,answer,tag,term"
  for (i = 0; i < 20000; i++) {
    print i ",means,nick " i ",Theme 19999\n" i ",drop,no beta,\n" i ",keep,,Theme 19999"
    print i ",add,,Theme 19998\n" i ",give up,,Theme 19998"
    print "20000,means,nick " i ",Theme " (19999 - i)
    if (i >= 10000) print "20000,give up,,Theme " i
  }
  print "20000,keep,,Theme 9999"
}' > answers.csv

"$PROGRAM" stories.json --terms terms.csv --synonyms synonyms.csv --answers answers.csv \
  --limit 10 --out answered > printed
[ "$(cat printed)" = '20001 exported, 0 held' ]
[ "$(grep -c '"name": "Gore"' answered/import.json)" = 20001 ]
[ "$(grep -c '"name": "Theme 19999"' answered/import.json)" = 20000 ]
[ "$(grep -c '"name": "Theme 19998"' answered/import.json)" = 0 ]
awk '/"id":/ { tags = 0 } /"name":/ { if (++tags > 10) exit 1 }' answered/import.json

# Then with a (nothing) row for every other nickname, and one for the warning, which has to give way.
awk 'BEGIN {
  print "tw: gore,(nothing),"
  for (i = 0; i < 20000; i += 2) print "nick " i ",(nothing),"
}' >> synonyms.csv

"$PROGRAM" stories.json --terms terms.csv --synonyms synonyms.csv --limit 10 --out fewer > printed
[ "$(cat printed)" = '20001 exported, 0 held' ]
[ "$(grep -c '"name": "Gore"' fewer/import.json)" = 20001 ]
[ "$(cat fewer/notes/* | grep -c "isn't used on the new archive")" = 290000 ]

# Then with 5,000 pairings that each have a warning, 50 names that are signs, and accented tags.
awk 'BEGIN {
  print "Mature,rating,,2\nViolación,warning,,"
  for (i = 0; i < 5000; i++) print "A" i ",character,,\nB" i ",character,,\nA" i "/B" i ",romance,,"
}' >> terms.csv
awk 'BEGIN {
  for (i = 0; i < 5000; i++) print "A" i "/B" i ",Gore,\nA" i "/B" i ",Mature,"
  for (i = 0; i < 25; i++) { more = more "!"; print "🩸" more ",Gore,\n🔞" more ",Mature," }
}' >> synonyms.csv
awk 'BEGIN {
  printf "["
  for (i = 0; i < 20000; i++) {
    printf "{\"id\":\"%d\",\"title\":\"T\",\"author\":\"A%d\",\"rating\":\"teen\",", i, i % 1000
    printf "\"tags\":[\"%s\"", i % 4 == 0 ? "violacion" : i % 4 == 1 ? "so 🩸!!" : "café 🔞!"
    for (t = 0; t < 9; t++) printf ",\"B%d x A%d\"", (i + t) % 5000, (i + t) % 5000
    printf "]}%s\n", i < 19999 ? "," : "]"
  }
}' > pairs.json

code=0
"$PROGRAM" pairs.json --terms terms.csv --synonyms synonyms.csv --limit 10 --out paired > printed || code=$?
[ "$code" = 1 ]
[ "$(tail -n 1 printed)" = '10000 exported, 10000 held' ]
[ "$(grep -c '"name": "Gore"' paired/import.json)" = 10000 ]
[ "$(grep -c '"rating": "Mature"' paired/import.json)" = 10000 ]
