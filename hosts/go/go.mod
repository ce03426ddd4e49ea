module typeahead

go 1.24
