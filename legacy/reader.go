package legacy

import (
	"bufio"
	"errors"
	"fmt"
	"io"
	"strings"
)

// Reader reads an export one record at a time.
type Reader struct {
	input     *bufio.Reader
	columnMap Map
	positions []int
	line      int
}

// NewReader reads the export's header, which must have the map's columns in the map's order.
func NewReader(input io.Reader, m Map) (*Reader, error) {
	positions, err := m.positions()
	if err != nil {
		return nil, err
	}
	r := &Reader{input: bufio.NewReader(input), columnMap: m, positions: positions}
	header, err := r.readLine()
	if err == io.EOF {
		return nil, errors.New("the export is empty")
	}
	if err != nil {
		return nil, err
	}
	if header != m.header() {
		return nil, errors.New("line 1: the header doesn't have the map's columns")
	}
	return r, nil
}

// Read returns the next record, or io.EOF after the last one.
func (r *Reader) Read() (Record, error) {
	line, err := r.readLine()
	if err != nil {
		return Record{}, err
	}
	record, err := r.parse(strings.Split(line, "\t"))
	if err != nil {
		return Record{}, fmt.Errorf("line %d: %w", r.line, err)
	}
	return record, nil
}

func (r *Reader) readLine() (string, error) {
	r.line++
	line, err := r.input.ReadString('\n')
	if err == io.EOF && line != "" {
		return "", fmt.Errorf("line %d: the export is cut off", r.line)
	}
	return strings.TrimSuffix(line, "\n"), err
}

func (r *Reader) parse(cells []string) (Record, error) {
	if want := len(fixedColumns) + len(r.columnMap.Columns); len(cells) != want {
		return Record{}, fmt.Errorf("expected %d cells, but found %d", want, len(cells))
	}

	record := Record{Values: map[string]string{}}
	for i, target := range []*string{&record.ID, &record.Kind, &record.Status} {
		value, err := unescape(cells[i])
		if err != nil {
			return Record{}, err
		}
		*target = value
	}

	spare := cells[len(fixedColumns):]
	for i, field := range r.columnMap.Fields {
		position := r.positions[i]
		if spare[position] == notApplicable || !field.appliesTo(record.Kind, record.Status) {
			continue
		}
		value, err := unescape(spare[position])
		if err != nil {
			return Record{}, err
		}
		if !r.columnMap.Columns[position].accepts(value) {
			return Record{}, fmt.Errorf("column %q can't hold %q", field.Column, value)
		}
		record.Values[field.Name] = value
	}
	return record, nil
}
