module typeahead

go 1.25
