#!/bin/sh
# However a link spells its file, a run writes that file, whether it's there, set aside or
# missing. This is on a real disk, since it depends on the paths that the system gives back.
set -eu
cp "$(dirname "$0")"/../demo/* .
sed 's/"type": "date"}/&, {"name": "FLAG1", "type": "flag"}/' layout.json > wider.json
mkdir other
ln -s acme alias

# One of the demo's fields is left out, so a run that succeeds exits with 1.
run() {
  code=0
  "$PROGRAM" "$1" fields.json records.csv "$2" --new-client > report 2> errors || code=$?
  if [ "$code" != 1 ] || [ -s errors ]; then cat errors; exit 1; fi
}

for folder in acme alias "$PWD/other/../acme"; do
  for spelling in "$PWD"/acme/safe "$PWD"/acme/safe/../safe "$PWD"/other/../acme/safe \
    "$PWD"/alias/safe ./safe/ ../acme/safe ../other/../alias/safe "../../${PWD##*/}/acme/safe"; do
    for state in there set_aside missing; do
      echo "$folder, $spelling, $state"
      rm -rf acme
      mkdir -p acme/safe
      run layout.json acme
      chmod 600 acme/export.tsv
      case $state in
        there) mv acme/export.tsv acme/safe/real.tsv ;;
        set_aside) mv acme/export.tsv acme/safe/.export.tsv.set-aside ;;
        missing) rm acme/export.tsv ;;
      esac

      ln -s "$spelling/real.tsv" acme/export.tsv
      run wider.json "$folder"
      test -L acme/export.tsv
      test "$(ls -A acme/safe)" = real.tsv
      grep -q FLAG1 acme/safe/real.tsv
      [ $state = missing ] || ls -l acme/safe/real.tsv | grep -q '^-rw-------'
    done
  done

  echo "$folder, no link, set_aside"
  rm acme/export.tsv
  chmod 600 acme/safe/real.tsv
  mv acme/safe/real.tsv acme/.export.tsv.set-aside
  run wider.json "$folder"
  ls -l acme/export.tsv | grep -q '^-rw-------'
done

echo "from below the folder"
mv acme/export.tsv acme/safe/.export.tsv.set-aside
ln -s ../acme/safe/real.tsv acme/export.tsv
cp ./*.json records.csv acme/safe
(cd acme/safe && run wider.json ..)
ls -l acme/safe/real.tsv | grep -q '^-rw-------'
