#!/bin/sh
# Builds the library, and runs the Go package's tests against it.
set -eu

stet build --lib c typeahead.stet -o hosts/go/lib
cd hosts/go
go vet ./...
go test -count=1 -race ./...
