package legacy

import (
	"io"
	"reflect"
	"strings"
	"testing"
)

const sampleMap = `{
  "columns": [{"name": "T1", "type": "text", "width": 5}, {"name": "D1", "type": "date"}],
  "fields": [
    {"name": "po", "type": "text", "width": 5, "column": "T1", "applies": {"invoice": ["open", "paid"]}},
    {"name": "paid_on", "type": "date", "column": "D1", "applies": {"invoice": ["paid"]}}
  ]
}`

const sampleHeader = "id\tkind\tstatus\tT1\tD1\n"

func readAll(mapJSON, export string) ([]Record, error) {
	m, err := ParseMap([]byte(mapJSON))
	if err != nil {
		return nil, err
	}
	reader, err := NewReader(strings.NewReader(export), m)
	if err != nil {
		return nil, err
	}
	var records []Record
	for {
		record, err := reader.Read()
		if err == io.EOF {
			return records, nil
		}
		if err != nil {
			return nil, err
		}
		records = append(records, record)
	}
}

func TestReadTellsBlankFromNotApplicable(t *testing.T) {
	got, err := readAll(sampleMap, sampleHeader+
		"1\tinvoice\tpaid\t\\\\N\\t\\né\t2027-01-09\n"+
		"2\tinvoice\topen\t\t\\N\n"+
		"3\tticket\topen\tother\t\\N\n")
	want := []Record{
		{"1", "invoice", "paid", map[string]string{"po": "\\N\t\né", "paid_on": "2027-01-09"}},
		{"2", "invoice", "open", map[string]string{"po": ""}},
		{"3", "ticket", "open", map[string]string{}},
	}
	if err != nil || !reflect.DeepEqual(got, want) {
		t.Fatalf("got %q, %v", got, err)
	}
}

func TestReadRefusesDamage(t *testing.T) {
	for export, want := range map[string]string{
		"":                           "the export is empty",
		"id\tkind\tstatus\tD1\tT1\n": "line 1: the header doesn't have the map's columns",

		sampleHeader + "1\tinvoice\topen\ta\t\\N":          "line 2: the export is cut off",
		sampleHeader + "1\tinvoice\topen\ta\n":             "line 2: expected 5 cells, but found 4",
		sampleHeader + "1\tinvoice\topen\t\\x\t\\N\n":      "line 2: a cell has an unknown escape",
		sampleHeader + "1\tinvoice\topen\ta\\\t\\N\n":      "line 2: a cell ends with a lone backslash",
		sampleHeader + "1\tinvoice\topen\tsixsix\t\\N\n":   `line 2: column "T1" can't hold "sixsix"`,
		sampleHeader + "1\tinvoice\tpaid\ta\t2027-02-29\n": `line 2: column "D1" can't hold "2027-02-29"`,
	} {
		if _, err := readAll(sampleMap, export); err == nil || err.Error() != want {
			t.Errorf("%q: got %v, want %s", export, err, want)
		}
	}
}

func TestReadRefusesAnUnknownColumn(t *testing.T) {
	_, err := readAll(strings.Replace(sampleMap, `"column": "T1"`, `"column": "T9"`, 1), sampleHeader)
	if err == nil || err.Error() != `map: field "po" is in unknown column "T9"` {
		t.Fatal(err)
	}
}
