// Package legacy writes and reads the vendor's fixed export, using a column map that says which
// spare column carries each custom field.
package legacy

import (
	"encoding/json"
	"fmt"
	"regexp"
	"slices"
	"time"
	"unicode/utf8"
)

// Type is the type of a field or a column.
type Type string

const (
	Text   Type = "text"
	Number Type = "number"
	Date   Type = "date"
	Flag   Type = "flag"
)

// Column is one of the vendor's spare columns. Only text and numbers have a Width, which counts
// characters.
type Column struct {
	Name  string `json:"name"`
	Type  Type   `json:"type"`
	Width int    `json:"width,omitempty"`
}

// Field is a custom field. Applies lists, for each kind of record, the statuses that have the field.
type Field struct {
	Name    string              `json:"name"`
	Type    Type                `json:"type"`
	Width   int                 `json:"width,omitempty"`
	Column  string              `json:"column"`
	Applies map[string][]string `json:"applies"`
}

// Map says which column carries each field.
type Map struct {
	Columns []Column `json:"columns"`
	Fields  []Field  `json:"fields"`
}

// ParseMap reads a map from JSON. It skips members that it doesn't know.
func ParseMap(data []byte) (Map, error) {
	var m Map
	if err := json.Unmarshal(data, &m); err != nil {
		return Map{}, fmt.Errorf("map: %w", err)
	}
	return m, nil
}

// positions returns the index of each field's column.
func (m Map) positions() ([]int, error) {
	positions := make([]int, len(m.Fields))
	for i, field := range m.Fields {
		positions[i] = slices.IndexFunc(m.Columns, func(c Column) bool { return c.Name == field.Column })
		if positions[i] < 0 {
			return nil, fmt.Errorf("map: field %q is in unknown column %q", field.Name, field.Column)
		}
	}
	return positions, nil
}

func (f Field) appliesTo(kind, status string) bool {
	return slices.Contains(f.Applies[kind], status)
}

var numberPattern = regexp.MustCompile(`^-?[0-9]+(\.[0-9]+)?$`)

// accepts reports whether the vendor allows value in this column. A blank is allowed anywhere.
func (c Column) accepts(value string) bool {
	if value == "" {
		return true
	}
	switch c.Type {
	case Text:
		return utf8.ValidString(value) && utf8.RuneCountInString(value) <= c.Width
	case Number:
		return len(value) <= c.Width && numberPattern.MatchString(value)
	case Date:
		_, err := time.Parse(time.DateOnly, value)
		return err == nil
	case Flag:
		return value == "Y" || value == "N"
	}
	return false
}
