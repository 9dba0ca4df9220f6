# spare-columns

Writes a client's export in a vendor's fixed format, letting custom fields share a spare column when
they can never apply to the same record. It replaces the writer of the Go module in legacy/. That
module's reader is the one that clients use, and it reads every export back before anything is saved.

    stet build -o tmp/spare-columns     # needs Go. Keep spare-columns.foreign beside the program
    tmp/spare-columns demo/layout.json demo/fields.json demo/records.csv tmp/acme --new-client

```text
TEXT1 text(20): po_number (new), escalated (new)
TEXT2 text(60): void_reason (new), resolution (new)
NUM1 number(12): discount (new), hours (new)
DATE1 date: paid_on (new), shipped_on (new)

Left out: approver, text(20)
  On invoice/void records, 3 fields compete for 2 columns (TEXT1, TEXT2): this one and po_number, void_reason.
  TEXT1: meets po_number on invoice/open, invoice/paid, invoice/void
  TEXT2: meets void_reason on invoice/void

Placed 8 of 9 fields, and the old reader read every value back. Wrote map.json and export.tsv.
```

The last operand is the client's folder. Its map.json is the record of what has been published, so
keep it, and leave out `--new-client` from then on. To take over from the old writer, put its map
there. Writing a map fixes its positions, so look first with `--dry-run`.

| Exit code | Meaning |
|-|-|
| 0 | Every field was placed. |
| 1 | Some were left out and explained. The rest were exported. |
| 2 | The input was refused, or a published field can't stay where it is. No file was written. |
| 3 | The old reader disagreed, so no file was written, or a file or the report couldn't be written. |

## The files
demo/ has an example of each input.
- **The layout** lists each kind of record with its statuses, and the vendor's spare columns.
- **The fields** are listed most important first. A field applies to each of its `kinds` in each of
  its `statuses`, and leaving either out means all of them. It's left out if it can't fit beside the
  published fields and the earlier ones that fit, however the unpublished ones are arranged. On a
  very tight map the search may give up, which it says, and `--effort` lets it try for longer.
- **The records** are CSV, with `id`, `kind`, `status` and a column for each field. An empty cell is
  blank where its field applies, and otherwise not applicable.
- **The export** has tabs between its cells. An empty cell is blank, and `\N` is not applicable.

The types are `text` and `number`, which have a `width` in characters, `date` (2027-01-09) and `flag`
(Y or N). A text column carries any type that's narrow enough, and the others only their own.

## How sure it is
**Proved:**
- In any column map, two fields that apply to the same kind and status never share a column, and each
  field's column allows every value that the field does. The search isn't proved: each position that
  it proposes is checked as it enters the map.
- A plan keeps each published field in the column of the same position and name, and still reserves
  that column wherever the field ever applied.
- Each field is either in the plan's map or on its list of those left out.
- When a record's cells are chosen, no field's value overwrites another's, and a column that no field
  uses for that record is not applicable.
- No map or export is saved unless that same text has passed the check below, and a dry run saves none.

**Checked on every run:** the Go reader gives back each record and each exported value exactly, with
blank and not applicable told apart.

**Only tested:** reading the inputs, and so which records a field applies to; saving and loading the
map; the Go module; and the report. Also that a field is called impossible only when it is (against
trying every assignment), that older maps never read one field as another, that the old writer's map
gives the same export byte for byte, two runs at once, and power cuts.

The records and the export are held in memory. 200,000 records with 1,000 fields and 100 columns (320
MB of CSV) took about 40 seconds and 620 MB, not counting the Go reader's process.
