#!/usr/bin/env python3
"""Exports 20,000 records of a client with 600 fields and 50 columns, and checks every cell.

It does that with whole fields, then with --split, and then with every field renamed.
"""
import csv
import functools
import json
import os
import random
import subprocess

rng = random.Random(1)
statuses = [f"status{n}" for n in range(5)]
kinds = {f"kind{n}": statuses for n in range(12)}
shapes = [{"type": "text", "width": 20}, {"type": "number", "width": 12}, {"type": "date"}]
columns = [{"name": f"C{n}", **shapes[n % 3]} for n in range(50)]
fields = [
    {
        "name": f"field{n}",
        **rng.choice(shapes),
        "kinds": rng.sample(list(kinds), rng.randint(1, 3)),
        "statuses": rng.sample(statuses, rng.randint(1, 4)),
    }
    for n in range(600)
]
records = [(n, rng.choice(list(kinds)), rng.choice(statuses)) for n in range(20_000)]


@functools.cache
def applicable(kind, status):
    return [n for n, f in enumerate(fields) if kind in f["kinds"] and status in f["statuses"]]


def value(record_id, n):
    if (record_id + n) % 7 == 0:
        return ""
    return f"{2000 + n}-01-09" if fields[n]["type"] == "date" else f"{record_id}.{n}"


def values(record_id, kind, status):
    return {fields[n]["name"]: value(record_id, n) for n in applicable(kind, status)}


def write_inputs():
    with open("layout.json", "w") as file:
        json.dump({"kinds": kinds, "columns": columns}, file)
    with open("fields.json", "w") as file:
        json.dump(fields, file)
    with open("records.csv", "w", newline="") as file:
        out = csv.writer(file)
        names = [field["name"] for field in fields]
        out.writerow(["id", "kind", "status"] + names)
        for record in records:
            out.writerow([*record, *map(values(*record).get, names)])


def export(*options):
    """Runs the program, and returns each field's column on each kind and status."""
    command = [os.environ["PROGRAM"], "layout.json", "fields.json", "records.csv", "out", *options]
    run = subprocess.run(command, capture_output=True, text=True)
    assert run.returncode == 1, run

    positions = {}
    with open("out/map.json") as file:
        for entry in json.load(file)["fields"]:
            for kind, listed in entry["applies"].items():
                for status in listed:
                    assert (entry["name"], kind, status) not in positions, entry
                    positions[entry["name"], kind, status] = int(entry["column"][1:])
    placed = {name for name, _, _ in positions}
    assert len(placed) > 400, len(placed)
    for field in fields:
        assert (field["name"] in placed) != (f"Left out: {field['name']}," in run.stdout), field

    with open("out/export.tsv") as file:
        lines = file.read().splitlines()[1:]
    assert len(lines) == len(records)
    for record, line in zip(records, lines):
        expected = ["\\N"] * len(columns)
        for name, cell in values(*record).items():
            if name in placed:
                position = positions[name, record[1], record[2]]
                assert expected[position] == "\\N", (record, name)
                expected[position] = cell
        assert line.split("\t") == [str(part) for part in record] + expected, record
    return positions


write_inputs()
whole = export("--new-client")
assert len({(name, at) for (name, _, _), at in whole.items()}) == len({key[0] for key in whole})
split = export("--split")
assert split.items() > whole.items()

for field in fields:
    field.update(name=f"new_{field['name']}", was=field["name"])
write_inputs()
assert export("--split") == {(f"new_{name}", *pair): at for (name, *pair), at in split.items()}
