#!/bin/sh
# Fills every quota of one wedding. Set PROGRAM to the built server's full path, and PORT to a free port.
exec python3 "$(dirname "$0")/../test/large_wedding.py" --full
