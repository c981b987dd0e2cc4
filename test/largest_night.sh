#!/bin/sh
exec python3 "$(dirname "$0")/support/largest_night.py" "$PROGRAM"
