# Notes

## Open questions
- **What is the vendor's format?** The spec doesn't say, so the Go module defines one: tab-separated
  lines, with `\N` for "not applicable" and an empty cell for "blank".
- **Should a field that won't fit stop the whole export?** Here it doesn't. The rest is written, the
  field is explained, and the exit code says that something was left out.
- **Should a run publish its map if the search gave up on a field?** Here it does, and that field is
  then out for good, though it might have fit. It could instead be refused until someone confirms.
  But a client with hundreds of fields and too few columns often has several such fields.
- **Should a field that applies by status alone share with one that applies by kind alone?** Here it
  does, if that kind has no such status. Should the vendor add it, every run is refused until one of
  the two is limited or renamed. Keeping them apart would take more columns.
- **Do any of the old writer's maps have a text or number field with no width, or a `null` list or
  `applies`?** The Go module allows those. Here they're refused until they're filled in by hand.
- **When does a field count as published?** Here, as soon as a map that has it is written.
- **May the place of a removed or narrowed field be used again?** Here it isn't, because a client that
  still has an older map would read the new field's values as the old field's.
- **If a run that changes the columns stops halfway, is no export better than an unreadable one?** Here
  it is, so that nobody sends a client a pair of files that their reader refuses. The two files can't
  be replaced in one step, so one of those outcomes has to be possible. The export that the next run
  makes then has the default permissions, so keep exports private by their folder's permissions.

## Rules that must always hold
1. Two fields that can apply to the same record never share a column.
2. A field that was published to a client keeps its position.
3. Every exported value reads back exactly, and a blank is never confused with "not applicable".
4. Nothing is written unless the old reader has read it back.
5. No field is left out without an explanation, and none is called impossible if it could fit.
6. A client who still has an older map never reads one field's value as another's.
7. However a run stops, an export that's in the folder can be read with the map beside it.

## Other rules
- A published field may change its type, width, kinds or statuses if it still fits where it is. If it
  doesn't, the whole run is refused. Give it a new name to have it placed afresh.
- A removed field stays in the map and applies to nothing, so its column needn't fit it any longer.
  If it returns, it gets that column back, and has to fit there. Once no client has an older map,
  deleting its entry from map.json frees its place. So does deleting a narrowed field's `reserved`.
- The layout may gain columns at its end, but a published map's columns can't be renamed, reordered
  or removed. The old reader needs the new map once the header has changed, or a column holds values
  that it couldn't before.
- A new field prefers a column that isn't text, then the narrowest, then the first. The same input
  always gives the same map.
- A value is never cut, rounded or reformatted. One that doesn't match its field, or whose field
  doesn't apply to its record, refuses the whole run, even if that field was left out.
- A number is digits with an optional minus sign and an optional fraction. A width counts code points.
- Empty text is blank. Ids are passed on as they are, and needn't be unique.
- An unknown JSON member, kind, status or CSV column is refused, as is a field that applies to no
  record or has no CSV column. No field or spare column can be named id, kind or status.
- `--new-client` never discards a map that's already there. A folder that has an export but no map is
  refused, even with `--new-client`, until the map is put back or the export is taken away. So is one
  whose map.json is a link to a file that's missing.
- A run is refused if export.tsv is the same file as the map or one of the inputs.
- The map is replaced before the export, and neither is until both new files are on the disk. A run
  that stops in between leaves the new map with the old export, where a field reads as not
  applicable unless both maps have it apply. If the run added a column, narrowed one or changed its
  type, so that the old reader could refuse that pair, it removes the old export first, and may leave
  the folder with none. Running it again mends either.
- Runs on the same folder take turns.
