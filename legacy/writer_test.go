package legacy

import (
	"encoding/json"
	"reflect"
	"strings"
	"testing"
)

var (
	textColumns = []Column{{"T1", Text, 3}, {"T2", Text, 9}}
	memo        = Field{Name: "memo", Type: Text, Width: 9, Applies: map[string][]string{"invoice": {"open"}}}
	queue       = Field{Name: "queue", Type: Text, Width: 3, Applies: map[string][]string{"ticket": {"open"}}}
)

func TestWriteReadsBack(t *testing.T) {
	m, err := Assign(textColumns, []Field{memo, queue})
	if err != nil {
		t.Fatal(err)
	}
	records := []Record{
		{"a\tb", "invoice", "open", map[string]string{"memo": "\\N\r\n"}},
		{"2", "ticket", "open", map[string]string{"queue": ""}},
	}
	var export strings.Builder
	if err := Write(&export, m, records); err != nil {
		t.Fatal(err)
	}
	want := "id\tkind\tstatus\tT1\tT2\n" +
		"a\\tb\tinvoice\topen\t\\N\t\\\\N\\r\\n\n" +
		"2\tticket\topen\t\t\\N\n"
	if export.String() != want {
		t.Fatalf("got %q", export.String())
	}

	mapJSON, err := json.Marshal(m)
	if err != nil {
		t.Fatal(err)
	}
	if got, err := readAll(string(mapJSON), want); err != nil || !reflect.DeepEqual(got, records) {
		t.Fatalf("got %q, %v", got, err)
	}
}

func TestAssignRunsOutEvenIfFieldsNeverMeet(t *testing.T) {
	_, err := Assign(textColumns[1:], []Field{memo, queue})
	if err == nil || err.Error() != `no spare column is left for field "queue"` {
		t.Fatal(err)
	}
}

func TestWriteRefusesASharedColumn(t *testing.T) {
	m := Map{textColumns, []Field{memo, queue}}
	m.Fields[0].Column, m.Fields[1].Column = "T2", "T2"
	err := Write(&strings.Builder{}, m, nil)
	if err == nil || err.Error() != `column "T2" has more than one field` {
		t.Fatal(err)
	}
}

func TestWriteRefusesAValueThatIsTooWide(t *testing.T) {
	m := Map{textColumns, []Field{queue}}
	m.Fields[0].Column = "T1"
	err := Write(&strings.Builder{}, m, []Record{{"1", "ticket", "open", map[string]string{"queue": "four"}}})
	if err == nil || err.Error() != `record "1": column "T1" can't hold "four"` {
		t.Fatal(err)
	}
}
