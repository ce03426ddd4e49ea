#!/bin/sh
# Runs README.md's example in a new module, which has only a vendored copy of the Go package.
set -eu

work=$(mktemp -d)
trap 'rm -rf "$work"' EXIT
mkdir "$work/package" "$work/gateway"

# hosts.sh may be building hosts/go/lib at the same time, so this has a library of its own.
for file in hosts/go/*; do
  if [ -f "$file" ]; then cp "$file" "$work/package"; fi
done
stet build --lib c typeahead.stet -o "$work/package/lib"

example=$(sed -n '/^```go$/,/^```$/p' README.md | sed '/^```/d')
cd "$work/gateway"
cat > main.go <<END
package main

import (
	"fmt"
	"time"

	"typeahead"
)

func main() {
$example
}
END
printf '%s\n' "$example" | sed -n 's|.*fmt\.Println.* // ||p' > expected
test -s expected

go mod init gateway
go mod edit -require typeahead@v0.0.0 -replace typeahead="$work/package"
go mod vendor
rm -r "$work/package"
go run -mod=vendor . > printed
diff expected printed
