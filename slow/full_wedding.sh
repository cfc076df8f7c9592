#!/bin/sh
# Fills every quota of one wedding. Set PROGRAM to the built server's full path, and PORT to a free port.
set -e
script="$(cd "$(dirname "$0")/.." && pwd)/test/large_wedding.py"
folder="$(mktemp -d)"
trap 'rm -rf "$folder"' EXIT
cd "$folder"
python3 "$script" --full
