#!/bin/sh
# Provokes the stall in Go's runtime that src/go_source.go keeps a timer for. That takes two cores.
set -eu
GOCACHE=$PWD/cache go -C "$(dirname "$0")/.." test ./src
