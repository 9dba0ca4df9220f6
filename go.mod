module sparecolumns

go 1.23
