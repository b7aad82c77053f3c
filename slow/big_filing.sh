#!/bin/sh
# Runs test/big_filing.py on 200,000 of three million cards. Usage: slow/big_filing.sh PROGRAM
CARDS=3000000 DUE=200000 exec "$(dirname "$0")/support/run.sh" big_filing.py "$1"
