#!/bin/sh
# Runs the built server with a large book, and checks its answers before and after it's killed.
exec python3 "$(dirname "$0")/support/large_book.py" "$PROGRAM"
