#!/bin/sh
# Builds the library for Go, and runs the Go tests. It runs in the package's folder.
set -e

stet build --lib c deadlock.stet -o hosts/go/lib
cd hosts/go
go vet ./...
go test -race -count=1 -timeout 120s ./...
go run ./cmd/bank | grep "^30 jobs committed"
