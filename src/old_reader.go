// The Go side of old_reader.stet. stet adds its types and a main function to this package.
package main

import (
	"io"
	"strings"

	"sparecolumns/legacy"
)

type Reader struct{ records *legacy.Reader }

func ReaderOpen(mapJSON string, exportTSV string) (*Reader, error) {
	columnMap, err := legacy.ParseMap([]byte(mapJSON))
	if err != nil {
		return nil, err
	}
	records, err := legacy.NewReader(strings.NewReader(exportTSV), columnMap)
	if err != nil {
		return nil, err
	}
	return &Reader{records}, nil
}

func (r *Reader) Next() (*Reading, error) {
	record, err := r.records.Read()
	if err == io.EOF {
		return nil, nil
	}
	if err != nil {
		return nil, err
	}
	return &Reading{ID: record.ID, Kind: record.Kind, Status: record.Status, Values: record.Values}, nil
}
