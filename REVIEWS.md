# Reviews

## 2027-01-09, of b60b20c
Two bugs, both small, and both refusals. I saw no wrong value, moved field or shared cell.

### Bugs
**1. With a relative link that goes up and back into the folder, a column can't be added.**

    spare-columns demo/layout.json demo/fields.json demo/records.csv acme --new-client
    mv acme/export.tsv acme/real.tsv
    ln -s ../acme/real.tsv acme/export.tsv
    sed 's/"type": "date"}/&, {"name": "FLAG1", "type": "flag"}/' demo/layout.json > wider.json
    spare-columns wider.json demo/fields.json demo/records.csv acme

- Right: it writes the map and real.tsv, and exits with 1, as it does if the link is `real.tsv` or
  absolute. NOTES.md says "export.tsv may be a link to a file in the folder or below it".
- Seen: `spare-columns: acme: access is denied`, exit 3, and nothing written, on every try. The dry
  run passes. With the layout unchanged the run writes through the link, but prints a false warning,
  "A link that points outside its folder was denied".

**2. A `was` that's given twice is refused without naming the field.** In the demo's fields, change
`"name": "po_number"` to `"name": "purchase_order", "was": "po", "was": "po_number"`.

- Right: exit 2, naming purchase_order. The ticket says that `was` is one name, and a bad one is
  refused "naming the field".
- Seen: exit 2, with only the field's index: `"[0].was": appears twice`.

### For the owner to decide
I saw each of these. The first six follow from rules in NOTES.md, but could hurt a user.
1. **A stale or mistyped `was` costs the field its column.** Rename a to b, and later change just the
   name, leaving `"name": "c", "was": "a"`. The run exits with 0, and reports `b (removed)` and
   `c (new)`, so b's values leave its column. Correcting it to `"was": "b"` is then refused, since the
   map has both. The ticket asks for an unknown `was` to be ignored, but here the map knows that b was a.
2. **An old name can't be used again.** After a is renamed to b, a new field a refuses the whole run.
   A new client's file with both `b` (was a) and `a` passes once, and the same run is then refused.
3. **A removed field's name can be used again, for anything.** Remove the text field a, and later add
   a flag a. It takes the old column, isn't marked `(new)`, and older maps read it as the old field.
4. **An old writer's field named id, kind or status can't keep its column.** Its map loads, but the
   fields file can neither name the field nor give it as `was`. Under another name it goes in another
   column, and the old one shows `status (removed)`.
5. **A set-aside export doesn't stop `--new-client`.** In a folder with only .export.tsv.set-aside, a
   run says to add `--new-client`. That places the fields afresh and deletes the client's last export.
   If the file is called export.tsv, the run is refused.
6. **A run that's killed between its two saves** leaves the new map with the old export. Until the
   next run, a new field reads as not applicable on records where it applies.
7. **An input in the client's folder can't be a link out of it.** With acme/layout.json as a link to a
   shared ../vendor.json, a run on acme exits with 2, "access is denied". The same operand works for
   another folder. Neither README.md nor NOTES.md says so.
8. **A CSV that's cut off in its last cell is exported.** If the file ends in `,12` with no line end,
   where it had `,1234`, the export has 12. CSV allows a last line with no end.

### What I tried
- 1,200 generated clients with 10 releases each, mixing renames, renames back, splits, removals,
  returns and reordered layouts. A separate script checked every cell, that no field moved or took
  another's place, that the dry run agreed, and that a second run changed neither file.
- 2,000 tight clients against trying every assignment: just the right fields were left out, and the
  fields that each explanation named really did rule it out.
- Odd CSV (byte-order marks, line ends, quotes, `\N`, NUL, repeated headers), odd dates, numbers, widths
  and names, bad values of `was`, and maps that were cut short.
- Links of many kinds, pipes as inputs, one client's folder inside another's, six runs at once, and a
  kill or a disk error at the syncs and renames of a run that renames a field and adds a column.
- Size: a 2.2 GB export took about 30 s. Planning 2,000 fields took 1 s. A very tight 1,000 fields on
  100 columns took 40 s, and the search gave up on 147 of them.
