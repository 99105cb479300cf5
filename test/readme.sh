#!/bin/sh
# Follows README.md's first example, from an empty module to the line that it prints. It works on a
# copy, since hosts.sh runs beside it, and builds that without the proofs.
set -e

# Prints the first block of README.md that's in the language $1.
block() {
  awk -v opening='```'"$1" '$0 == opening { is_inside = 1; next } is_inside && $0 == "```" { exit } is_inside' "$readme"
}

readme=$PWD/README.md
scratch=$(mktemp -d)
trap 'rm -rf "$scratch"' EXIT
package=$scratch/library/hosts/go
mkdir -p "$package"
cp hosts/go/deadlock.go hosts/go/go.mod hosts/go/library.c "$package"
stet build --lib c deadlock.stet -o "$package/lib"

cd "$scratch/library"
eval "$(block sh)"
block go > main.go
go run . > printed.txt
block text | diff - printed.txt
