#!/bin/sh
# Runs README.md's example in a new module, which has only a vendored copy of the Go package.
set -eu

work=$(mktemp -d)
trap 'rm -rf "$work"' EXIT
mkdir "$work/package" "$work/gateway"

# hosts.sh may be building hosts/go/lib at the same time, so this has a library of its own.
for file in hosts/go/*; do
  if [ -f "$file" ]; then cp "$file" "$work/package"; fi
done
stet build --lib c typeahead.stet -o "$work/package/lib"

# Prints the lines of README.md's code block in that language.
block() { sed -n "/^\`\`\`$1\$/,/^\`\`\`\$/p" README.md | sed '/^```/d'; }

block go > "$work/gateway/main.go"
block text > "$work/gateway/expected"
cd "$work/gateway"
test -s expected

go mod init gateway
go mod edit -require typeahead@v0.0.0 -replace typeahead="$work/package"
go mod vendor
rm -r "$work/package"
go run -mod=vendor . > printed
diff expected printed
