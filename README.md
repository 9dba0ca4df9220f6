# spare-columns

Writes a client's export in a vendor's fixed format, letting custom fields share a spare column when
they can never apply to the same record. It replaces the writer of the Go module in legacy/. That
module's reader is the one that clients use, and it reads every export back before anything is saved.

    stet build -o tmp/spare-columns     # needs Go. Keep spare-columns.foreign beside the program
    tmp/spare-columns demo/layout.json demo/fields.json demo/records.csv tmp/acme --new-client

```text
TEXT1 text(20): po_number (new), escalated (new)
TEXT2 text(60): void_reason (new), resolution (new)
NUM1 number(12): discount (new), hours (new)
DATE1 date: paid_on (new), shipped_on (new)

Left out: approver, text(20)
  On invoice/void records, 3 fields compete for 2 columns (TEXT1, TEXT2): this one and po_number, void_reason.
  TEXT1: meets po_number on invoice/open, invoice/paid, invoice/void
  TEXT2: meets void_reason on invoice/void

Placed 8 of 9 fields, and the old reader read every value back. Wrote map.json and export.tsv.
```

The last operand is the client's folder. Its map.json is the record of what has been published, so
keep it, and leave out `--new-client` from then on. To take over from the old writer, put its map
there as it is. A folder with an export but no map is refused, since its positions would be lost,
even if that export is set aside. Writing a map fixes its positions, so look first with `--dry-run`.

A new export keeps the permissions of the last one. A run that's stopped may leave the folder with no
export.tsv, and with the old one as .export.tsv.set-aside. Leave that for the next run, which takes
the permissions from it and clears it.

| Exit code | Meaning |
|-|-|
| 0 | Every field was placed. |
| 1 | Some were left out and explained. The rest were exported. |
| 2 | The input was refused, or a published field has outgrown a column or can't be placed on a new kind or status. No file was written. |
| 3 | The old reader disagreed, or the folder or its map changed during the run, so no file was written. Or a file or the report couldn't be written. |
| 101, 102 | The program or the old reader crashed, or memory ran out. |

## Changing the folder during a run
A run opens the client's folder as it starts, and saves only there. Just before it replaces the map, it
looks again. If the folder's name has come to mean another folder or none, or if map.json has changed,
appeared or gone since it was read, it exits with 3, says which, and writes nothing. So does a new
client's run if an export has appeared.

These still go unnoticed:
- **A change to map.json between that last look and replacing it is lost.** That's the time of a sync of
  a file that's already on the disk, and a rename. So is what a program that already had map.json open
  writes to it later, and an export that's put in a new client's folder after that look.
- A map.json that's put back once the run has replaced it stays, beside the run's new export, just as if
  the run had ended. Run it again, so that the two agree.
- If the folder is moved, or a link to it is switched, after that last look, the run finishes in the
  folder whose map it read.
- If there's no folder as the run starts, it takes whichever has that name once it has read its inputs.
- A change that's undone before the run looks isn't seen. Inputs in the folder, its links, and a
  subfolder that can't be listed are found by path, so a name that's switched away and back just as one
  is read would give another client's.

## Splitting a field
With `--split`, a field may be in different columns on different pairs of a kind and a status. That
lets a published field gain a kind or a status on which its column is taken, and places a new field
that no one column has room for. The report shows each part:

```text
T1 text(10): po, owner [ticket/open] (new)
T2 text(20): carrier, owner [invoice/open, invoice/paid] (new)
```

**Warning: a client's own tools must then find a field's column by kind and status.** map.json has an
entry for each of the field's columns, all with the same name, and the right one is the one whose
`applies` has the record's kind and status. The old reader does that already. A tool that looks a
column up by the field's name alone will read other fields' values. A split is for good, even in later
runs without `--split`, so look first with `--dry-run`. NOTES.md says how the columns are chosen.

## Renaming a field
Give the field its previous name as `was`, and use the new one in the records' header:

```json
{"name": "purchase_order", "was": "po_number", "type": "text", "width": 12, "kinds": ["invoice", "order"]}
```

```text
TEXT1 text(20): purchase_order (was po_number), escalated
```

It keeps its columns and what it reserves, so the export is the same, and the new map gives its values
under the new name. It may change in other ways in the same run, as any published field may. Afterwards
`was` can stay or go, since one of the field's own former names is ignored, as is a name that the map
has never had. One that's another field's former name, or another field in the fields file, is refused.
Without `was`, a new name removes one field and adds another. An old writer's field that's called id,
kind or status needs a new name, and keeps its column by giving that one as `was`.

A client with an older map still reads the field under its old name. So map.json keeps that name in
`formerly`, and **a run that gives it to another field is refused.** So is a rename to a name that the
map already has, even for a removed field. NOTES.md has the details.

## The files
demo/ has an example of each input.
- **The layout** lists each kind of record with its statuses, and the vendor's spare columns.
- **The fields** are listed most important first. A field applies to each of its `kinds` in each of
  its `statuses`, and leaving either out means all of them. Unless it can be split, it's left out
  if it can't fit beside the published fields and the earlier ones that fit, however the unpublished
  ones are arranged. On a tight map the search may give up, which it says. `--effort` lets it try for
  longer, but only until the map is written, so choose one with `--dry-run`.
- **The records** are CSV, with `id`, `kind`, `status` and a column for each field. An empty cell is
  blank where its field applies, and otherwise not applicable.
- **The export** has tabs between its cells. An empty cell is blank, and `\N` is not applicable.

The types are `text` and `number`, which have a `width` in characters, `date` (2027-01-09) and `flag`
(Y or N). A text column carries any type that's narrow enough, and the others only their own.

## How sure it is
**Proved:**
- **Sharing.** On each kind and status that the fields file gives it, a placed field has exactly one
  column in the saved map, which no other field uses or reserves there. It uses none on any other.
  It has the type that the file gives it now, and its columns allow every value of that type. How a
  column is chosen isn't proved: each choice is checked as it enters the map.
- **Positions.** The saved map.json keeps each entry of the one that was in the folder, removed
  fields' too, in the column of the same position and name. It still reserves that column wherever the
  entry ever applied, so on those records the field is never in another. A run starts afresh only if
  it found none of map.json, export.tsv and .export.tsv.set-aside. If a saved map loads, it loads as
  it was saved.
- **Renaming.** If the map has the field that a `was` names, that field takes the new name, and no
  other field's name changes. The rename itself changes nothing else, and never joins two fields or
  makes two of one. The map remembers old names, and no two of its fields have ever had the same one.
  A `was` is never accepted if it's another field's former name, or another field in the fields file.
  Renames that a run accepts are accepted again on the map that it makes, and rename nothing there.
- **Older maps.** Over any number of runs that take turns, two maps never use one column of one record
  for different fields, nor one name for different fields, unless map.json was edited, replaced or
  removed in between. Fields are known only by name: a renamed field counts as the same field, and so
  does any new one that's given a removed field's name.
- **Splitting.** Without `--split`, no published field gains a column, and a new one is placed whole.
  Adding `--split` never moves, leaves out or refuses a field that would have been placed without it.
  With it, a field is left out only if it has a kind and status on which no column is free.
- **The old writer's maps.** If one loads, these rules hold for its fields too. A null list is read as
  empty, a field with no width as being as wide as its column, and a date or a flag as having no width.
  A saved map has its `fields`, each `applies` and each list of statuses, none of them null, and a width
  just where the type has one.
- **Changes.** Once the files are read and any renames are made, placing the fields refuses the run
  only if:
  - a published column has lost its name or position,
  - a published field that's still in the fields file no longer fits a column that it uses, or
  - such a field has a new kind and status, and each of its columns either can't carry it, or has
    another field that applies there or once did.
- **Left-out fields.** Each field is either placed or counted as left out, never both.
- **Cells.** A CSV row's cells become its record's values unchanged, or else the row is refused. When
  the record's spare cells are chosen, no field's value overwrites another's, and a column that no
  field uses for that record is not applicable.
- **Saving.** No map or export is saved unless that same text has passed the check below. The check
  is of the files on the command line, compares a record for every row of the CSV, and skips only the
  fields that were left out. A dry run saves neither file. Neither file is replaced until the run has
  looked at map.json again, and found the bytes that it read, or for a new client, no map and no export.
  That this look comes last, and is in the same folder, is only tested.
- **Exit codes.** A run exits with 0 or 1 only if its report was written and, unless it's a dry run,
  both saves succeeded. It's 0 just when no field was left out. A failed save or report, an old
  reader that disagrees, or a change that's found in the folder, exits with 3, and a run that exits with
  2 hasn't begun to save.
- **Effort.** Each search for room is given just the steps that `--effort` asks for.

The proofs go from the bytes that the JSON library reads, and the rows that the CSV library gives, to
the text that's handed over to be saved. Apart from Changes and Splitting, they don't say that good
input is accepted. Those two rely on the program's own rule for which columns can carry a field, and
it's only tested that this rule isn't too strict.

**Checked on every run:** the Go reader gives back each record and each exported value exactly, with
blank and not applicable told apart. That is what covers the values' text and their escapes. The
reader skips the cells that no field uses for a record, so this doesn't cover those.

**Only tested:**
- That good input is accepted, and that a saved map loads. The whole command is compared with a model
  over many releases of a client's fields.
- Which column a published field takes on a new kind and status, when `--split` lets it through, how a
  field is split, and the order of new entries. These and the report's lines for split fields are
  compared with a model that goes one pair at a time, over many releases.
- That renaming alone leaves the export the same, and that a second run changes neither file. Which
  renames are let through, and `(was …)` in the report, are compared with the model too.
- Reading the layout, which values a type allows, the Go module, and the report, with its explanation
  of each field that was left out.
- That a cell which no field uses is written as `\N`. A client with an older map relies on that.
- That a field is called impossible only when it is (against trying every assignment), that a new
  field gets its best free column, and that the searches stop when their steps run out.
- That the maps which the old writer makes do load, and give the same export byte for byte, and that
  a map with no `fields` or `applies` is refused.
- That a run saves in the folder whose map it read, or stops. The folder is switched, replaced or moved,
  and the map is put back, edited or removed, at each of a run's steps.
- Writing the files, also through links, that the export replaces neither the map nor an input, and
  two runs at once. After a kill, a power cut or a disk error at each step, the Go reader reads any
  export that's left, using the map beside it.
- That the export keeps its mode, and no file with records in it is open to more people, through
  several stopped runs in a row, and that a complete run clears what they left.

The records and the export are held in memory. 200,000 records with 1,000 fields and 100 columns (320
MB of CSV) took about 40 seconds and 620 MB, not counting the Go reader's process.
