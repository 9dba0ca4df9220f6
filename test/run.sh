#!/bin/sh
# Runs the built program, $PROGRAM, on the demo's files. It starts in an empty folder.
set -eu
cp "$(dirname "$0")"/../demo/* .

code=0
"$PROGRAM" layout.json fields.json records.csv acme --new-client > report || code=$?
test "$code" = 1
grep -q '^Left out: approver' report

tr '|' '\t' > expected <<'END'
id|kind|status|TEXT1|TEXT2|NUM1|DATE1
1001|invoice|paid|PO-7|\N|12.50|2027-01-05
1002|invoice|void||Sent twice, sorry||\N
2001|order|shipped|PO-9|\N|\N|2027-01-08
3001|ticket|closed|N|Reset the password|1.5|\N
END
diff expected acme/export.tsv
