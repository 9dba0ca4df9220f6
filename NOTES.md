# Notes

## Open questions
None.

## Rules that must always hold
1. Two fields that can apply to the same record never share a column.
2. A field that was published to a client keeps its position, as does each in a map that's taken over.
3. Every exported value reads back exactly, and a blank is never confused with "not applicable".
4. Nothing is written unless the old reader has read it back.
5. No field is left out without an explanation, and none is called impossible if it could fit.
6. A client who still has an older map never reads one field's value as another's.
7. However a run stops, an export that's in the folder can be read with the map beside it.
8. Stopping a run and running it again never lets more people read the client's records.

## Other rules
- The vendor's format is the one that the Go module defines: tab-separated lines, with `\N` for "not
  applicable" and an empty cell for "blank".
- A field that won't fit doesn't stop the rest. They're written, the field is explained, and the exit
  code says that something was left out.
- Writing a map publishes every field in it. A run publishes even if the search gave up on a field,
  which is then out for good, though it might have fit.
- Fields share by the statuses that the layout has today. So one that applies by status alone may
  share with one of a kind that has no such status. Should the vendor add it, every run is refused
  until one of the two is limited or renamed.
- A removed or narrowed field's place stays reserved, because a client that still has an older map
  would read a new field's values as the old field's.
- A published field may change its type, width, kinds or statuses if it still fits where it is. If it
  doesn't, the whole run is refused. Give it a new name to have it placed afresh.
- A removed field stays in the map and applies to nothing, so its column needn't fit it any longer.
  If it returns, it gets that column back, and has to fit there. Once no client has an older map,
  deleting its entry from map.json frees its place. So does deleting a narrowed field's `reserved`.
- The layout may gain columns at its end, but a published map's columns can't be renamed, reordered
  or removed. The old reader needs the new map once the header has changed, or a column holds values
  that it couldn't before.
- A new field prefers a column that isn't text, then the narrowest, then the first. The same input
  always gives the same map.
- A value is never cut, rounded or reformatted. One that doesn't match its field, or whose field
  doesn't apply to its record, refuses the whole run, even if that field was left out.
- A number is digits with an optional minus sign and an optional fraction. A width counts code points.
- Empty text is blank. Ids are passed on as they are, and needn't be unique.
- An unknown JSON member, kind, status or CSV column is refused, as is a field that applies to no
  record or has no CSV column. No field or spare column can be named id, kind or status.
- In map.json alone, as the old writer allows:
  - A null `fields`, `applies` or list of statuses is empty, and a field that so applies to nothing is
    like any removed field. A missing `fields` or `applies` is refused, as is a null `columns`.
  - A text or number field with no width is as wide as its column, unless the fields file defines it.
    A text or number column needs a width, and a width below 1 is refused for those types.
  - A date's or a flag's width is ignored, whatever whole number it is.
- A map is saved with no nulls, and with a width on just the text and number fields and columns.
- `--new-client` never discards a map that's already there. A folder that has an export but no map is
  refused, even with `--new-client`, until the map is put back or the export is taken away. So is one
  whose map.json is a link to a file that's missing.
- A run is refused if export.tsv is the same file as the map or one of the inputs.
- No export is better than an unreadable one, since the two files can't be replaced in one step.
- The map is replaced before the export, and neither is until both new files are on the disk. A run
  that stops in between leaves the new map with the old export, where a field reads as not
  applicable unless both maps have it apply. If the run added a column, narrowed one or changed its
  type, so that the old reader could refuse that pair, it first renames the old export to
  .export.tsv.set-aside, beside where it was, and may leave the folder with no export.tsv. Running it
  again mends either, and a complete run clears whatever files the stopped ones left.
- A new export has the permissions of the one that it replaces, or else of the one that a stopped run
  set aside. With neither, or in a folder with no map, it gets the default ones.
- export.tsv may be a link to a file in the folder or below it. If that file is missing or set aside,
  and the link is absolute, it has to have no `..` and begin with the folder's real path, or with the
  absolute path on the command line. Otherwise the run may exit with 3, having changed nothing.
- Runs on the same folder take turns.
