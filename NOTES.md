# Notes

## Open questions
None.

## Rules that must always hold
1. On any record a field has at most one column, which it shares with no other field there.
2. Once that column is published, or is in a map that's taken over, the field keeps it for good on
   that pair, whatever it's renamed to.
3. Every exported value reads back exactly, and a blank is never confused with "not applicable".
   Nothing is written until the old reader has shown that.
4. No field is left out without an explanation, and none is called impossible if it could fit
   whole. With `--split`, none is left out if each of its pairs has a free column.
5. Adding `--split` to a run that would write its files never moves or leaves out a field that it
   would have placed.
6. A client who still has an older map never reads one field's value as another's. So a removed or
   narrowed field's place stays reserved, and a renamed field's former name goes to no other field.
7. Renaming a field, with no other change, leaves the export the same, byte for byte. Repeating the
   run is accepted, and changes neither file.
8. However a run stops, an export that's in the folder can be read with the map beside it.
9. Stopping a run and running it again never lets more people read the client's records.
10. A folder that has a map or an export, even one that's set aside, is never started afresh.
11. A run never replaces a map that it didn't read, nor saves records in another client's folder.
    README.md gives the moments at which a change still goes unnoticed.

## Other rules
These are the ones that SPEC.md and README.md don't give.

### The input
- An unknown JSON member, kind, status or CSV column is refused, as is a field that applies to no
  record or has no CSV column. No field or spare column can be named id, kind or status.
- A value is never cut, rounded or reformatted. One that doesn't match its field, or whose field
  doesn't apply to its record, refuses the whole run, even if that field was left out.
- A number is digits with an optional minus sign and an optional fraction. A width counts code points.
- Empty text is blank. Ids are passed on as they are, and needn't be unique.

### Placing and splitting
A column is free for a field on a pair if it can carry the field, and no other field uses or reserves
it there. Each step takes the fields in the fields file's order, and the same input always gives the
same map.
1. A published field keeps its columns. On a new pair it takes the first of them, in the layout's
   order, that's free. They include those that it only reserves.
2. Published fields that still have unplaced pairs are split. Without `--split`, or if such a pair has
   no free column, the whole run is refused, naming the field.
3. New fields are placed whole. One prefers a column that isn't text, then the narrowest, then the first.
4. With `--split`, each field that step 3 left out is split, if each of its pairs has a free column.
   Otherwise it takes nothing.

- To split a field, take the column that's free on the most of its unplaced pairs, give it those, and
  repeat. Ties go as in step 3. Nothing moves to make room.
- A run publishes even if the search gave up on a field, which then can't be placed whole.
- Fields share by the statuses that the layout has today. So one that applies by status alone may
  share with one of a kind that has no such status. Should the vendor add it, every run is refused
  until one of the two is limited, split or given a new name without `was`.

### Changing what's published
- A published field has to fit each column that it uses, or the whole run is refused, even with
  `--split`. Give it a new name, without `was`, to have it placed afresh.
- A removed field stays in the map and applies to nothing, so its columns needn't fit it any longer.
- The layout may gain columns at its end, but a published map's columns can't be renamed, reordered
  or removed. The old reader needs the new map once the header has changed, or a column holds values
  that it couldn't before.
- Once no client has an older map, deleting a removed field's entries from map.json frees its places.
  So does deleting a narrowed field's `reserved`, and deleting a `formerly` frees those names.

### Renaming
- `was` is one name: text that isn't empty or the field's own. Anything else, null included, is
  refused. A `was` of id, kind or status never means the record's own, and can't be renamed back.
- A removed field can be renamed too, and a field can be renamed back. All of its entries take the new
  name before anything is placed.
- If a `was` is another field's name in the fields file, or another's former name in the map, even a
  removed one's, the refusal names both fields.
- Two fields can't be renamed from one, and fields can't merge or swap names.

### The report
- The map and the report list published entries first, and then new ones in the fields file's order.
- In a column's line, a field with several entries shows the pairs where it applies there, in the
  layout's order, and then `(new)` if it wasn't in that column before. If it applies to none there,
  it's `(reserved)`, or `(removed)` once it has left the fields file. It counts once, as placed, and
  where it's in another's way, only its pairs in that column are named.
- In the run that renames it, a field shows `(was OLD)` in each column that it uses and was in before,
  even if it only reserved it then.
- A left-out field's reason says why it didn't fit whole. With `--split`, a last line gives every pair
  on which the final map has no free column for it, unless no column can carry it.

### map.json
- Each entry has its own `applies`, `reserved` and `formerly`. A map is refused if two entries of one
  name have the same column, or use or reserve the same pair.
- In map.json alone, as the old writer allows:
  - A null `fields`, `applies` or list of statuses is empty, and a field that so applies to nothing is
    like any removed field. A missing `fields` or `applies` is refused, as is a null `columns`.
  - A text or number field with no width is as wide as its column, unless the fields file defines it.
    A text or number column needs a width, and a width below 1 is refused for those types.
  - A date's or a flag's width is ignored, whatever whole number it is.
- A map is saved with no nulls, and with a width on just the text and number fields and columns.

### The client's folder
- A folder that has an export but no map is refused even with `--new-client` or `--dry-run`, until the
  map is put back or the export is taken away. So is one whose map.json is a link to a missing file. A
  set-aside export is named, and one in a subfolder is this client's only while export.tsv links there.
- A run is refused if export.tsv is the same file as the map or one of the inputs.
- export.tsv may be a link to a file in the folder or below it, even one that's missing or set aside.
  The link may spell that file's path in any way, even by leaving the folder and coming back. One that
  ends outside is refused.
- The map is replaced before the export, and neither is until both new files are on the disk. If the
  run added a column, narrowed one or changed its type, so that the old reader could refuse the old
  export with the new map, that export is first set aside, beside where it was.
- A new export has the permissions of the one that it replaces, or else of the one that's set aside, or
  else the default ones. A complete run clears whatever files the stopped ones left.
- A map.json that's replaced during a run by one with the same bytes hasn't changed. A dry run doesn't
  look for changes, since it saves nothing.
