#!/bin/sh
# At the highest threshold every group is small, which makes the most work for the search. This takes
# about two minutes, and needs PROGRAM, PORT and an empty database in DATABASE_URL.
set -e
exec "$(dirname "$0")/../test/tables.py" 100
