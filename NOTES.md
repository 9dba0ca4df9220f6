# Notes

## Open questions
None.

## Rules that must always hold
1. On any record a field has at most one column, which it shares with no other field there.
2. Once that column is published, or is in a map that's taken over, the field keeps it for good on
   that kind and status, whatever it's renamed to.
3. Every exported value reads back exactly, and a blank is never confused with "not applicable".
4. Nothing is written unless the old reader has read it back.
5. No field is left out without an explanation, and none is called impossible if it could fit
   whole. With `--split`, none is left out if each of its pairs has a free column.
6. A client who still has an older map never reads one field's value as another's. It reads a renamed
   field under its old name, so that name never goes to another field.
7. However a run stops, an export that's in the folder can be read with the map beside it.
8. Stopping a run and running it again never lets more people read the client's records.
9. Adding `--split` to a run that would write its files never moves or leaves out a field that it
   would have placed.
10. Renaming a field, with no other change, leaves the export the same, byte for byte.
11. A `was` that's accepted once is accepted when the run is repeated, which changes neither file.
12. Renaming makes no difference to the answers and files of a client who has never used it.
13. A folder that has an export, even one that's set aside, is never started afresh.
14. A run never replaces a map that it didn't read, nor saves records in another client's folder.
    README.md gives the moments at which a change still goes unnoticed.

## Renaming
- `was` is one name: text that isn't empty or the field's own. Anything else, null included, is
  refused, whatever the map has. It may be id, kind or status, which then means a custom field of that
  name in an old writer's map, and never the record's own. Such a field can't be renamed back.
- If the map that the run found has a field of that name, even a removed one, all of its entries take
  the new name, before anything is placed. It's then a published field like any other. A `was` that's
  one of the field's own former names, or that the map has never had, is ignored.
- A `was` is refused, naming both fields, if it's a former name of another field in the map, even a
  removed one, or if it's the name of another field in the fields file, whatever the map has.
- A rename is refused if the map already has the new name, even for a removed field, or if two fields
  give the same `was`. So fields can't merge or swap names.
- Each renamed entry in map.json lists its old names in `formerly`. A run is refused if any other field
  in the fields file has one of them, but the field itself may be renamed back. Once no client has an
  older map, deleting them from map.json frees them.
- In the run that renames it, a field shows `(was OLD)` in each column that it uses and was in before,
  even if it only reserved it then.

## Placing and splitting
A pair is a kind and status. A column is free for a field on a pair if it can carry the field, and no
other field uses or reserves it there. Each step takes the fields in the fields file's order.
1. A published field keeps its column on every pair where it ever had one, and has to fit each column
   that it uses. On a new pair it takes the first of its own columns, in the layout's order, that's
   free. Its own columns include those that it only reserves.
2. Published fields that still have unplaced pairs are split. Without `--split`, or if such a pair has
   no free column, the whole run is refused, naming the field.
3. New fields are placed whole.
4. With `--split`, each field that step 3 left out is split, if each of its pairs has a free column.
   Otherwise it takes nothing.

- To split a field, take the column that's free on the most of its unplaced pairs, give it those, and
  repeat. Ties go to a column that isn't text, then the narrowest, then the first. Nothing moves to
  make room.
- The map has an entry for each of a field's columns, with its own `applies` and `reserved`. It's
  refused if two entries of one name have the same column, or use or reserve the same pair.
- A split field stays split without `--split`. Narrowing or removing it reserves each of its places.
- The map and the report list published entries first, and then new ones in the fields file's order.
- In a column's line, a field with several entries shows the pairs where it applies there, in the
  layout's order, and then `(new)` if it wasn't in that column before. If it applies to none there,
  it's `(reserved)`, or `(removed)` once it has left the fields file. It counts once, as placed, and
  where it's in another's way, only its pairs in that column are named.
- A left-out field's reason says why it didn't fit whole. With `--split`, a last line gives every pair
  on which the final map has no free column for it, unless no column can carry it.

## Other rules
- The vendor's format is the one that the Go module defines: tab-separated lines, with `\N` for "not
  applicable" and an empty cell for "blank".
- A field that won't fit doesn't stop the rest. They're written, the field is explained, and the exit
  code says that something was left out.
- Writing a map publishes every field in it. A run publishes even if the search gave up on a field,
  which then can't be placed whole, though it might have fit.
- Fields share by the statuses that the layout has today. So one that applies by status alone may
  share with one of a kind that has no such status. Should the vendor add it, every run is refused
  until one of the two is limited, split or given a new name without `was`.
- A removed or narrowed field's place stays reserved, because a client that still has an older map
  would read a new field's values as the old field's.
- A published field may change its type, width, kinds or statuses. One that has outgrown a column that
  it uses refuses the whole run, even with `--split`. Give it a new name, without `was`, to have it
  placed afresh.
- A removed field stays in the map and applies to nothing, so its column needn't fit it any longer.
  If it returns, it's a published field like any other. Once no client has an older map, deleting its
  entries from map.json frees its places. So does deleting a narrowed field's `reserved`.
- The layout may gain columns at its end, but a published map's columns can't be renamed, reordered
  or removed. The old reader needs the new map once the header has changed, or a column holds values
  that it couldn't before.
- A new field prefers a column that isn't text, then the narrowest, then the first. The same input
  always gives the same map.
- A value is never cut, rounded or reformatted. One that doesn't match its field, or whose field
  doesn't apply to its record, refuses the whole run, even if that field was left out.
- A number is digits with an optional minus sign and an optional fraction. A width counts code points.
- Empty text is blank. Ids are passed on as they are, and needn't be unique.
- An unknown JSON member, kind, status or CSV column is refused, as is a field that applies to no
  record or has no CSV column. No field or spare column can be named id, kind or status.
- In map.json alone, as the old writer allows:
  - A null `fields`, `applies` or list of statuses is empty, and a field that so applies to nothing is
    like any removed field. A missing `fields` or `applies` is refused, as is a null `columns`.
  - A text or number field with no width is as wide as its column, unless the fields file defines it.
    A text or number column needs a width, and a width below 1 is refused for those types.
  - A date's or a flag's width is ignored, whatever whole number it is.
- A map is saved with no nulls, and with a width on just the text and number fields and columns.
- `--new-client` never discards a map that's already there. A folder that has an export but no map is
  refused, even with `--new-client` or `--dry-run`, until the map is put back or the export is taken
  away. So is one whose map.json is a link to a file that's missing. A set-aside export counts, and is
  named. One in a subfolder is this client's only while export.tsv links there.
- A run is refused if export.tsv is the same file as the map or one of the inputs.
- No export is better than an unreadable one, since the two files can't be replaced in one step.
- The map is replaced before the export, and neither is until both new files are on the disk. A run
  that stops in between leaves the new map with the old export, where a field reads as not
  applicable unless both maps have it apply. If the run added a column, narrowed one or changed its
  type, so that the old reader could refuse that pair, it first renames the old export to
  .export.tsv.set-aside, beside where it was, and may leave the folder with no export.tsv. Running it
  again mends either, and a complete run clears whatever files the stopped ones left.
- A new export has the permissions of the one that it replaces, or else of the one that a stopped run
  set aside. With neither, it gets the default ones.
- export.tsv may be a link to a file in the folder or below it, even one that's missing or set aside.
  The link may spell that file's path in any way, even by leaving the folder and coming back. One that
  ends outside is refused.
- Runs on the same folder take turns.
- A map.json that's replaced during a run by one with the same bytes hasn't changed. A dry run doesn't
  look for changes, since it saves nothing.
