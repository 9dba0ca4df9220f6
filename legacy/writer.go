package legacy

import (
	"bufio"
	"fmt"
	"io"
	"slices"
)

// Assign makes a map that gives each field a column to itself: the first free one that has the
// field's type and is wide enough. It fails when the columns run out.
func Assign(columns []Column, fields []Field) (Map, error) {
	m := Map{Columns: columns, Fields: []Field{}}
	free := slices.Clone(columns)
	for _, field := range fields {
		at := slices.IndexFunc(free, func(c Column) bool {
			return c.Type == field.Type && c.Width >= field.Width
		})
		if at < 0 {
			return Map{}, fmt.Errorf("no spare column is left for field %q", field.Name)
		}
		field.Column = free[at].Name
		free = slices.Delete(free, at, at+1)
		m.Fields = append(m.Fields, field)
	}
	return m, nil
}

// Write writes an export. It can only put one field in each column.
func Write(output io.Writer, m Map, records []Record) error {
	positions, err := m.positions()
	if err != nil {
		return err
	}
	owners := make([]*Field, len(m.Columns))
	for i, position := range positions {
		if owners[position] != nil {
			return fmt.Errorf("column %q has more than one field", m.Columns[position].Name)
		}
		owners[position] = &m.Fields[i]
	}

	// A bufio.Writer keeps its first error, and Flush returns it.
	w := bufio.NewWriter(output)
	fmt.Fprintln(w, m.header())
	for _, record := range records {
		fmt.Fprintf(w, "%s\t%s\t%s",
			escaper.Replace(record.ID), escaper.Replace(record.Kind), escaper.Replace(record.Status))
		for position, field := range owners {
			cell := notApplicable
			if field != nil && field.appliesTo(record.Kind, record.Status) {
				value := record.Values[field.Name]
				if !m.Columns[position].accepts(value) {
					return fmt.Errorf("record %q: column %q can't hold %q", record.ID, field.Column, value)
				}
				cell = escaper.Replace(value)
			}
			fmt.Fprintf(w, "\t%s", cell)
		}
		fmt.Fprintln(w)
	}
	return w.Flush()
}
