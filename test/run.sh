#!/bin/sh
# Runs the built program, $PROGRAM, in an empty folder.
set -eu

echo '{"landings": [{"boat": "Ada", "stock": "cod/4a", "kg": 5, "form": "whole"}]}' > book.json
"$PROGRAM" book.json | grep -q '"kg": 5.000'
"$PROGRAM" --help | grep -q usage
