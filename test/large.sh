#!/bin/sh
# Runs the Go tests that need a lot of memory. It works on a copy, since hosts.sh runs beside it.
set -e

package=$(mktemp -d)
trap 'rm -rf "$package"' EXIT
cp hosts/go/*.go hosts/go/go.mod hosts/go/library.c "$package"
stet build --lib c deadlock.stet -o "$package/lib"
cd "$package"
DEADLOCK_LARGE=1 go test -run '^TestLarge' -count=1 -timeout 300s -v .
