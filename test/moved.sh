#!/bin/sh
# A run stops if its folder's name comes to mean another client's. This is on a real disk, since it
# depends on how the system tells two folders apart. The records come through a named pipe, which
# holds the run until the change is made.
set -eu
cp "$(dirname "$0")"/../demo/* .
mkfifo slow.csv

publish() { "$PROGRAM" layout.json fields.json records.csv "$1" --new-client > /dev/null || [ $? = 1 ]; }
relink() { ln -sfn beta current; }
replace() { mv acme acme.old && publish acme; }
remake() { rm -r acme && publish acme; }

for change in relink replace remake; do
  echo "$change"
  rm -rf clients before && mkdir clients && cp ./*.json records.csv clients && cd clients
  publish acme
  publish beta
  ln -s acme current
  "$PROGRAM" layout.json fields.json ../slow.csv current > ../report 2> ../errors &
  {
    $change
    cp -RP . ../before
    head -2 records.csv
  } > ../slow.csv

  code=0
  wait $! || code=$?
  cd ..
  cat errors
  test "$code" = 3
  grep -q 'current is no longer the folder' errors
  diff -r before clients
done
