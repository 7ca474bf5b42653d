#!/bin/sh
# Runs test/largest.stet with 5,000 seafarers ashore, which takes too long for the gate.
set -e
cd "$(dirname "$0")/.."
stet build
stet build test/largest.stet -o tmp/largest
built=$PWD/tmp folder=$(mktemp -d)
trap 'rm -r "$folder"' EXIT
cd "$folder"
export PORT="${PORT:-8091}"
PROGRAM=$built/main URL=http://127.0.0.1:$PORT ASHORE=5000 "$built/largest"
