#!/bin/sh
# Runs test/busy_filings.py on three million cards. Usage: slow/busy_filings.sh PROGRAM
CARDS=3000000 DUE=200000 exec "$(dirname "$0")/support/run.sh" busy_filings.py "$1"
