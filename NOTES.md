# Notes

## Open questions
- **What is the vendor's format?** The spec doesn't say, so the Go module defines one: tab-separated
  lines, with `\N` for "not applicable" and an empty cell for "blank".
- **Should a field that won't fit stop the whole export?** Here it doesn't. The rest is written, the
  field is explained, and the exit code says that something was left out.
- **When does a field count as published?** Here, as soon as a map that has it is written.
- **May the place of a removed or narrowed field be used again?** Here it isn't, because a client that
  still has an older map would read the new field's values as the old field's.

## Rules that must always hold
1. Two fields that can apply to the same record never share a column.
2. A field that was published to a client keeps its position.
3. Every exported value reads back exactly, and a blank is never confused with "not applicable".
4. Nothing is written unless the old reader has read it back.
5. No field is left out without an explanation, and none is called impossible if it could fit.
6. A client who still has an older map never reads one field's value as another's.
