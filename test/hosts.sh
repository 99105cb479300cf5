#!/bin/sh
# Builds the library for Go, and runs the Go tests. It runs in the package's folder.
set -e

stet build --lib c deadlock.stet -o hosts/go/lib
cd hosts/go
go vet ./...

# The tests of cost each use one goroutine, so the race detector would only slow them down.
timed='Cheap|Cost|Slow'
go test -race -skip "$timed" -count=1 -timeout 120s ./...
go test -run "$timed" -count=1 -timeout 120s ./...
go run ./cmd/bank | grep "^30 jobs committed"

# A service that vendors its dependencies only gets the files that Go knows the package needs.
package=$PWD
service=$(mktemp -d)
trap 'rm -rf "$service"' EXIT
cp cmd/bank/main.go cmd/bank/locks.go "$service"
cd "$service"
go mod init service
go mod edit -require deadlock@v0.0.0 -replace deadlock="$package"
go mod vendor
go run . | grep "^30 jobs committed"
