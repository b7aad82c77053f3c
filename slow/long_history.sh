#!/bin/sh
# Runs test/long_history.py on 1,200,000 entries. Usage: slow/long_history.sh PROGRAM
ENTRIES=1200000 exec "$(dirname "$0")/support/run.sh" long_history.py "$1"
