package legacy

import (
	"errors"
	"strings"
)

// An export is a header and then one line for each record. Every line ends with a line feed, and
// has tabs between its cells: the record's id, kind and status, and then every spare column.
//
// A cell of just \N is not applicable, and an empty cell is blank. Inside a value, a backslash, tab,
// line feed and carriage return are written as \\, \t, \n and \r.
const notApplicable = `\N`

var fixedColumns = []string{"id", "kind", "status"}

// Record is one line of an export. Values has an entry for each field that applies to the record,
// which is "" if the field is blank. A field that isn't applicable has no entry.
type Record struct {
	ID     string
	Kind   string
	Status string
	Values map[string]string
}

var escaper = strings.NewReplacer(`\`, `\\`, "\t", `\t`, "\n", `\n`, "\r", `\r`)

// header returns an export's first line, without its line feed.
func (m Map) header() string {
	names := append([]string{}, fixedColumns...)
	for _, column := range m.Columns {
		names = append(names, escaper.Replace(column.Name))
	}
	return strings.Join(names, "\t")
}

func unescape(cell string) (string, error) {
	var value strings.Builder
	for {
		before, after, found := strings.Cut(cell, `\`)
		if !found {
			if value.Len() == 0 {
				return cell, nil
			}
			return value.String() + cell, nil
		}
		if after == "" {
			return "", errors.New("a cell ends with a lone backslash")
		}
		which := strings.IndexByte(`\tnr`, after[0])
		if which < 0 {
			return "", errors.New("a cell has an unknown escape")
		}
		value.WriteString(before)
		value.WriteByte("\\\t\n\r"[which])
		cell = after[1:]
	}
}
