#!/bin/sh
# This needs a machine that's otherwise idle, PROGRAM, PORT and an empty database in DATABASE_URL.
set -e
exec "$(dirname "$0")/../test/listing-during-returns.py" --idle
