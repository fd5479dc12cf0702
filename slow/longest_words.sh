#!/bin/sh
# Races the longest own words with all six pages kept, and then opens all seven. It takes about ten
# minutes, so it isn't among the tests.
set -eu
cd "$(dirname "$0")/.."
report=$(stet eval site/src/shelf.stet --for 40m 'finish_longest_words(open_game()); "all kept"')
echo "$report"
echo "$report" | grep -q '=> "all kept"'
