// The Go side of old_writer.stet. stet adds its types and a main function to this package.
package main

import (
	"encoding/json"
	"strings"

	"sparecolumns/legacy"
)

func Write(mapJSON string, records []Reading) (Written, error) {
	given, err := legacy.ParseMap([]byte(mapJSON))
	if err != nil {
		return Written{}, err
	}
	columnMap, err := legacy.Assign(given.Columns, given.Fields)
	if err != nil {
		return Written{}, err
	}
	encoded, err := json.Marshal(columnMap)
	if err != nil {
		return Written{}, err
	}

	converted := make([]legacy.Record, len(records))
	for i, record := range records {
		converted[i] = legacy.Record(record)
	}
	var exportTSV strings.Builder
	if err := legacy.Write(&exportTSV, columnMap, converted); err != nil {
		return Written{}, err
	}
	return Written{MapJSON: string(encoded), ExportTsv: exportTSV.String()}, nil
}
