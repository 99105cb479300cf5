#!/bin/sh
# Builds the library for Go, and runs the Go tests. It runs in the package's folder.
set -e

stet build --lib c deadlock.stet -o hosts/go/lib
cd hosts/go
go vet ./...
go test -race -count=1 -timeout 120s ./...

# cost_test.go isn't built with the race detector, so its tests get a run of their own.
timed=$(sed -n 's/^func \(Test[^(]*\).*/\1/p' cost_test.go | paste -s -d '|' -)
go test -run "^($timed)\$" -count=1 -timeout 120s .

go run ./cmd/bank | grep "^30 jobs committed"

# A service that vendors its dependencies only gets the files that Go knows the package needs.
package=$PWD
service=$(mktemp -d)
trap 'rm -rf "$service"' EXIT
cp cmd/bank/main.go cmd/bank/locks.go "$service"
cd "$service"
go mod init service
go mod edit -require deadlock@v0.0.0 -replace deadlock="$package"
go mod vendor
go run . | grep "^30 jobs committed"
