#!/bin/sh
# Runs test/many_cards.py on three million cards. Usage: slow/millions.sh PROGRAM
CARDS=3000000 exec "$(dirname "$0")/support/run.sh" many_cards.py "$1"
