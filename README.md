# spare-columns

A vendor's export format has only a few spare columns, and some clients have more custom fields than
that. This command writes a client's export anyway, by letting fields share a column when they can
never apply to the same record. It also writes a map of which field is where, and explains any field
that won't fit.

It replaces the writer of the Go module in legacy/. Clients still use that module's reader, which is
called the old reader here, and it reads every export back before anything is saved.

## Running it
You need Stet and Go. From the top of this project, these commands build the program, and export the
client in demo/ to the folder tmp/acme:

    stet build -o tmp/spare-columns
    tmp/spare-columns demo/layout.json demo/fields.json demo/records.csv tmp/acme --new-client

The second one prints this report, and exits with 1, since one field didn't fit:

```text
TEXT1 text(20): po_number (new), escalated (new)
TEXT2 text(60): void_reason (new), resolution (new)
NUM1 number(12): discount (new), hours (new)
DATE1 date: paid_on (new), shipped_on (new)

Left out: approver, text(20)
  On invoice/void records, 3 fields compete for 2 columns (TEXT1, TEXT2): this one and po_number, void_reason.
  TEXT1: meets po_number on invoice/open, invoice/paid, invoice/void
  TEXT2: meets void_reason on invoice/void

Placed 8 of 9 fields, and the old reader read every value back. Wrote map.json and export.tsv.
```

If you move the program, keep spare-columns.foreign beside it.

### What it reads
demo/ has an example of each of the three inputs.
- **The layout** lists the vendor's spare columns, and each kind of record with its statuses. A kind
  and one of its statuses, such as invoice/paid, are called a *pair*.
- **The fields file** lists the client's custom fields, most important first. A field applies to each
  of its `kinds` in each of its `statuses`, and leaving either out means all of them.
- **The records** are CSV, with `id`, `kind`, `status` and a column for each field. An empty cell is
  blank where its field applies, and otherwise not applicable.

Each field and each spare column has a type. The types are `text` and `number`, which have a `width` in
characters, `date` (2027-01-09) and `flag` (Y or N). A text column carries any type that's narrow
enough, and the others carry only their own.

### What it writes
The last operand is the client's folder, which gets two files.
- **export.tsv** has a line for each record, with tabs between its cells. An empty cell is blank, and
  `\N` is not applicable. A new export keeps the permissions of the last one.
- **map.json** has an *entry* for each field and its column, with the pairs on which it applies there.

**Writing the map *publishes* its fields, which fixes their positions for good, so look first with
`--dry-run`.** Keep map.json, since the next run starts from it, and leave out `--new-client` from then
on. To take over from the old writer, put its map in the folder as it is. A folder with an export but
no map is refused, since its positions would be lost.

A published field may change its type, width, kinds or statuses, so long as it can keep its column. If
it's removed, or applies to fewer pairs, its column stays *reserved* on the pairs that it gave up,
because a client with an older map would still look for it there.

A new field is left out if it can't fit beside the published fields and the earlier ones that fit,
however the unpublished ones are arranged. On a tight map the search may give up, and the report says
so. `--effort` lets it try for longer, but only until the map is written, so choose one with `--dry-run`.

| Exit code | Meaning |
|-|-|
| 0 | Every field was placed. |
| 1 | Some were left out and explained. The rest were exported. |
| 2 | The input was refused, or a published field has outgrown a column or can't be placed on a new pair. No file was written. |
| 3 | The old reader disagreed, or the folder or its map changed during the run, so no file was written. Or a file or the report couldn't be written. |
| 101, 102 | The program or the old reader crashed, or memory ran out. |

## Splitting a field
With `--split`, a field may be in different columns on different pairs. That lets a published field
gain a pair on which its column is taken, and places a new field that no one column has room for. The
report shows each part:

```text
T1 text(10): po, owner [ticket/open] (new)
T2 text(20): carrier, owner [invoice/open, invoice/paid] (new)
```

**Warning: a client's own tools must then find a field's column by kind and status.** map.json has an
entry for each of the field's columns, all with the same name, and the right one is the one whose
`applies` has the record's pair. The old reader does that already. A tool that looks a column up by the
field's name alone will read other fields' values. A split is for good, even in later runs without
`--split`, so look first with `--dry-run`. NOTES.md says how the columns are chosen.

## Renaming a field
Give the field its previous name as `was`, and use the new one in the records' header:

```json
{"name": "purchase_order", "was": "po_number", "type": "text", "width": 12, "kinds": ["invoice", "order"]}
```

```text
TEXT1 text(20): purchase_order (was po_number), escalated
```

The field keeps its columns and what it reserves, so the export is the same, and the new map gives its
values under the new name. It may change in other ways in the same run. Afterwards `was` can stay or
go, since any of the field's own former names is ignored. Without `was`, a new name removes one field
and adds another. An old writer's field that's called id, kind or status needs a new name, and keeps
its column by giving that one as `was`.

A client with an older map still reads the field under its former name. So map.json keeps that name in
`formerly`, and **a run that gives it to another field is refused,** whether as a name or as a `was`. So
is a `was` that names another field in the fields file, and a rename to a name that the map already
has, even for a removed field.

## Limits
- A removed field's name, used again, counts as the same field. It gets that field's column back, and
  older maps read its values as the removed field's.
- With `--split`, a later field that fits whole can keep out an earlier one that needs splitting. Published
  fields are split in the fields file's order, so reordering them can get a refused run through.
- An unknown or misspelled `was` is ignored, so a client who skips a release needs the name that their
  own map has. `--dry-run` shows the field as removed.
- A `was` that's given twice in one field is refused by its position in the file, without the field's name.
- A null `kinds` or `statuses` in the fields file means all of them.
- An input in the client's folder can't be a link out of it.
- A CSV whose last line has no end is accepted, even if it was cut off.
- The records and the export are held in memory. 200,000 records with 1,000 fields and 100 columns (320
  MB of CSV) took about 40 seconds and 620 MB, not counting the old reader's process.

## If a run is stopped
The two files can't be replaced in one step. A run that's stopped between them leaves the new map with
the old export, in which a field reads as not applicable unless both maps have it apply. If the layout's
columns changed, it may instead leave no export.tsv, with the old one *set aside* as
.export.tsv.set-aside. Leave that for the next run, which takes the permissions from it and clears it.
Running the command again mends either state.

## If the folder changes during a run
Runs on the same folder take turns, but people and other programs can still change it. A run opens the
folder as it starts, and saves only there. Just before it replaces the map, it looks again. If the
folder's name has come to mean another folder or none, or if map.json has changed, appeared or gone
since it was read, it exits with 3, says which, and writes nothing. So does a new client's run if an
export has appeared.

These still go unnoticed:
- **A change to map.json between that last look and replacing it is lost.** That's the time of a sync of
  a file that's already on the disk, and a rename. So is what a program that already had map.json open
  writes to it later, and an export that's put in a new client's folder after that look.
- A map.json that's put back once the run has replaced it stays, beside the run's new export, just as if
  the run had ended. Run it again, so that the two agree.
- If the folder is moved, or a link to it is switched, after that last look, the run finishes in the
  folder whose map it read.
- If there's no folder as the run starts, it takes whichever has that name once it has read its inputs.
- A change that's undone before the run looks isn't seen. Inputs in the folder, its links, and a
  subfolder that can't be listed are found by path, so a name that's switched away and back just as one
  is read would give another client's.

## What is proved, and what is only tested
`stet prove` proves these for every input:
- **Fields never collide.** On each of its pairs, a placed field has exactly one column, which allows
  all of its values, and which no other field uses or reserves there. Every other field is counted as
  left out.
- **Published fields stay put.** Over any number of runs, no field moves on a pair where it has had a
  column, and no column on a pair, nor any name, passes to another field. That includes the fields in an
  old writer's map, but not a map.json that's edited, replaced or removed between runs. Fields are known
  by name, so a renamed one is the same field, and so is one that reuses a removed field's name.
- **Harmless changes are let through.** Placing the fields refuses a run only if a published column has
  lost its name or position, or a published field has outgrown a column that it uses, or has a new pair
  on which each of its columns can't carry it or is wanted or reserved by another field.
- **A rename changes only that field's name,** and is accepted again on the map that it makes.
- **Splitting does no harm.** Only `--split` splits a field, and adding it never moves or leaves out one
  that would have been placed. With it, a field is left out only if one of its pairs has no free column.
- **Values aren't mixed up.** A row's cells become its record's values unchanged, or the row is refused,
  and no field's value overwrites another's.
- **Only checked files are saved.** The old reader has read them back, and the run has looked again and
  found the map that it read. A dry run saves nothing, and a run starts afresh only if it found no map
  and no export.
- **The exit code is true.** It's 0 or 1 only if the report was written and, unless it's a dry run, both
  saves succeeded. It's then 0 just when no field was left out. A run that exits with 2 hasn't begun to
  save.

The proofs start from what the JSON and CSV libraries read, and end at the text that's handed over to be
saved. How a column is chosen isn't proved, so each choice is **checked on every run** as it enters the
map. So is the export's text: the old reader has to give back each record and each exported value
exactly, with blank and not applicable told apart.

These are only tested, by `stet test --scripts`:
- Good input is accepted, including the old writer's maps and the ones that this program saves. An old
  writer's map gives the same export as before, and so does a rename.
- A field is called impossible only when it is, and gets the columns that NOTES.md says. The tests compare
  the program with trying every assignment, and with slow models over many releases.
- The layout, the report and the Go module work as described, and so do the types' rules. The proofs use
  the program's own rule for which columns can carry a field, and don't show that it isn't too strict.
- A cell that no field uses is written as `\N`. A client with an older map relies on that.
- The files are written safely, through links, with two runs at once, and after a kill, a power cut or a
  disk error. The export keeps its permissions, and never replaces the map or an input.
- A run saves in the folder whose map it read, or stops, and its last look at the map comes as late as
  this page says.

## Finding your way in the code
src/main.stet is the command, and its `run` calls the other modules in this order. NOTES.md has the
detailed rules.

| Job | Modules in src/ |
|-|-|
| Reading the inputs | layout, fields, records, shapes |
| Opening, locking and reading the client's folder | client_folder, links, map_file |
| Bringing the published map up to date | renaming, carrying |
| Placing new fields | planner, with seating, search, repair, crowding and splitting |
| Writing the export, and reading it back | writer, read_back, old_reader |
| Saving and reporting | saving, report |

column_map has the rules for one map, and history has what holds from one to the next. A module's tests
are beside it. The whole command's are in src/main.tests and src/command/, and the scripts in test/ run
the built program.
