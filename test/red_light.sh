#!/bin/sh
exec python3 "$(dirname "$0")/support/red_light.py" "$PROGRAM"
