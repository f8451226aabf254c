#!/bin/sh
# Releases a program that has added the package. That proves the package's guards again, in the
# user's project, and can fail even though `stet prove` passes here.
set -eu

package=$PWD
project=$(mktemp -d)
trap 'rm -rf "$project"' EXIT
cd "$project"
quietly() { "$@" > "$project/.output" 2>&1 || { cat "$project/.output"; exit 1; }; }

quietly stet new . tool empty
quietly stet add "$package" local/lending
echo '  may use Random' >> package.stet
rm -f src/main.tests
sed 's|^import lending|import local/lending|' "$package/demo/main.stet" > src/main.stet
quietly stet release
