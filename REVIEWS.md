# Reviews

## 2027-01-09, of b60b20c
Two bugs, both small, and both refusals. I saw no wrong value, moved field or shared cell.

### Bugs
**1. With a relative link that goes up and back into the folder, a column can't be added.**

    spare-columns demo/layout.json demo/fields.json demo/records.csv acme --new-client
    mv acme/export.tsv acme/real.tsv
    ln -s ../acme/real.tsv acme/export.tsv
    sed 's/"type": "date"}/&, {"name": "FLAG1", "type": "flag"}/' demo/layout.json > wider.json
    spare-columns wider.json demo/fields.json demo/records.csv acme

- Right: it writes the map and real.tsv, and exits with 1, as it does if the link is `real.tsv` or
  absolute. NOTES.md says "export.tsv may be a link to a file in the folder or below it".
- Seen: `spare-columns: acme: access is denied`, exit 3, and nothing written, on every try. The dry
  run passes. With the layout unchanged the run writes through the link, but prints a false warning,
  "A link that points outside its folder was denied".

**2. A `was` that's given twice is refused without naming the field.** In the demo's fields, change
`"name": "po_number"` to `"name": "purchase_order", "was": "po", "was": "po_number"`.

- Right: exit 2, naming purchase_order. The ticket says that `was` is one name, and a bad one is
  refused "naming the field".
- Seen: exit 2, with only the field's index: `"[0].was": appears twice`.

### For the owner to decide
I saw each of these. The first six follow from rules in NOTES.md, but could hurt a user.
1. **A stale or mistyped `was` costs the field its column.** Rename a to b, and later change just the
   name, leaving `"name": "c", "was": "a"`. The run exits with 0, and reports `b (removed)` and
   `c (new)`, so b's values leave its column. Correcting it to `"was": "b"` is then refused, since the
   map has both. The ticket asks for an unknown `was` to be ignored, but here the map knows that b was a.
2. **An old name can't be used again.** After a is renamed to b, a new field a refuses the whole run.
   A new client's file with both `b` (was a) and `a` passes once, and the same run is then refused.
3. **A removed field's name can be used again, for anything.** Remove the text field a, and later add
   a flag a. It takes the old column, isn't marked `(new)`, and older maps read it as the old field.
4. **An old writer's field named id, kind or status can't keep its column.** Its map loads, but the
   fields file can neither name the field nor give it as `was`. Under another name it goes in another
   column, and the old one shows `status (removed)`.
5. **A set-aside export doesn't stop `--new-client`.** In a folder with only .export.tsv.set-aside, a
   run says to add `--new-client`. That places the fields afresh and deletes the client's last export.
   If the file is called export.tsv, the run is refused.
6. **A run that's killed between its two saves** leaves the new map with the old export. Until the
   next run, a new field reads as not applicable on records where it applies.
7. **An input in the client's folder can't be a link out of it.** With acme/layout.json as a link to a
   shared ../vendor.json, a run on acme exits with 2, "access is denied". The same operand works for
   another folder. Neither README.md nor NOTES.md says so.
8. **A CSV that's cut off in its last cell is exported.** If the file ends in `,12` with no line end,
   where it had `,1234`, the export has 12. CSV allows a last line with no end.

### What I tried
- 1,200 generated clients with 10 releases each, mixing renames, renames back, splits, removals,
  returns and reordered layouts. A separate script checked every cell, that no field moved or took
  another's place, that the dry run agreed, and that a second run changed neither file.
- 2,000 tight clients against trying every assignment: just the right fields were left out, and the
  fields that each explanation named really did rule it out.
- Odd CSV (byte-order marks, line ends, quotes, `\N`, NUL, repeated headers), odd dates, numbers, widths
  and names, bad values of `was`, and maps that were cut short.
- Links of many kinds, pipes as inputs, one client's folder inside another's, six runs at once, and a
  kill or a disk error at the syncs and renames of a run that renames a field and adds a column.
- Size: a 2.2 GB export took about 30 s. Planning 2,000 fields took 1 s. A very tight 1,000 fields on
  100 columns took 40 s, and the search gave up on 147 of them.

## 2027-01-09, of 1e62b9a
A second review of the same code, looking where the first didn't. One bug, which loses data, but only
if a folder is replaced during a run. I didn't try the first review's two again.

### Bugs
**1. If the folder is replaced during a run, the run overwrites a map that it never read.** Here a link
is pointed at another client while a run of a few seconds is under way.

    sed 's/po_number/contract/' demo/fields.json > beta.json
    sed 's/po_number/contract/' demo/records.csv > beta.csv
    (cat demo/records.csv; yes 7,order,open,PO-1,,,,,,,, | head -1000000) > big.csv
    spare-columns demo/layout.json demo/fields.json demo/records.csv acme --new-client
    spare-columns demo/layout.json beta.json beta.csv beta --new-client
    ln -s acme current
    spare-columns demo/layout.json demo/fields.json big.csv current &
    sleep 1; ln -sfn beta current; wait

- Right: it writes to acme, whose map it read, or it fails and writes nothing. Either way beta is left
  alone. SPEC.md says that a published field keeps its position, and beta's map is the only record of
  its positions. One client's records shouldn't reach another's folder.
- Seen, three times of three: "Wrote map.json and export.tsv", exit 1 as is usual for the demo, and no
  warning. acme is unchanged. beta has acme's map and acme's 1,000,004 records, and its own map is gone.
  beta's next run leaves its published field `contract` out, and shows `po_number (removed)` in its place.
- It needs no link. Run big.csv on acme, and after a second do `mv acme acme.old` and run beta's files
  on acme with `--new-client`. That run doesn't wait, and publishes `contract`. The first then replaces
  its map with one that has no `contract`. Both say that they wrote their files.

### For the owner to decide
I saw each of these.
1. **A map.json that's changed during a run is overwritten, with no warning.** I copied another map over
   it a second into the big.csv run, and the copy was lost. README.md's Older maps excepts a replaced
   map, but NOTES.md tells users to edit the map and to put it back, and doesn't say to wait for a run.
2. **With `--split`, the least important field can keep out the most important, for good.** Say x is
   published in T1 on invoices, and y in T2 on orders. Add `vital` first in the file, on both kinds, and
   `minor` last, on orders. `minor` takes T1, and `vital` is left out, though it could have been split.
   This follows from rule 9, and from steps 3 and 4 in NOTES.md.
3. **`--split` can refuse a run that would pass with its fields in another order.** A text(10) field
   that gains two kinds takes the one text(60) column that's free on both, though a text(10) column is
   free on one of them. A later text(60) field that gains that kind is refused: "no column is free".
   With the two swapped in the fields file, both are placed. Nothing tells the user to try that.
4. **A client who skips a release loses a twice-renamed field's column.** The map has a, and the fields
   file has gone from a to b to `"name": "c", "was": "b"`. The run exits with 0, with `a (removed)` and
   `c (new)` in another column. The ticket asks for that, but the report doesn't say that `was` was ignored.
5. **`"kinds": null` or `"statuses": null` in the fields file means all of them.** In map.json a null
   list is empty, since Go writes an empty list so, and `"kinds": []` is refused. The field is published
   on every pair, and narrowing it later leaves them all reserved. Neither README.md nor NOTES.md says so.
6. **The report can be huge, and a first run slow, if many left-out fields apply to every record.** With
   1,000 such text fields, 100 text columns and one record, on a machine that was running other cases too:

   | Kinds × statuses | First run | Second run | Memory | Report |
   |-|-|-|-|-|
   | 10 × 5 | 4 s | 1 s | 150 MB | 52 MB |
   | 50 × 10 | 43 s | 6 s | 1.2 GB | 530 MB |
   | 100 × 20 | 206 s | 34 s | 5.4 GB | 2.2 GB |

   I don't call it a bug, since I doubt that a real client is as large as the last.

### What I tried
- About 800 clients taken over from maps and exports that the Go writer made, with 8 releases each, in
  which the layout also lost statuses and changed its columns' types. With no `was`, every exit code,
  report, message and file was the same as from the build before the ticket (86525e7).
- A twin of each that renamed fields as it went. Its exports were the same, and its reports and messages
  differed only by the new names and `(was …)`. The Go reader read each export with every earlier map.
  It never gave a wrong value, and refused only where the columns had changed.
- Odd folder names, `.` and `..`, inputs in the folder, map.json as a link, export.tsv as a folder, a
  pipe, a loop or a hard link, its owner and group, and the program called through a link.
- A folder or a map replaced during a run, the Go reader killed, SIGTERM, a limit on file size, and a
  full standard output.
- No fields, columns or kinds, empty and non-Latin names, and dates at the calendar's edges.
- Size: 5 million short records took 21 s, 10,000 fields renamed at once 7 s, 3,000 columns 1 s, and a
  ring of 15,001 fields that can't fit in two columns 9 s.
