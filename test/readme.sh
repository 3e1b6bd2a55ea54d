#!/bin/sh
# Runs README.md's commands as a new user would, and then the other programs that it shows.
set -eu
readme=$PWD/README.md
folder=$(mktemp -d)
trap 'rm -rf "$folder"' EXIT
ln -s "$PWD" "$folder/ranked"
mkdir "$folder/empty"
cd "$folder/empty"

# Saves each of the page's code blocks as ../LANGUAGE.N, where N counts that language's blocks.
awk '/^```/ { language = substr($0, 4); file = "../" language "." ++count[language]; next }
  language != "" { print > file }' "$readme"

# The program's own lines come after those of the commands that set it up.
sh -e ../sh.1 > ../printed
tail -n "$(wc -l < ../text.1)" ../printed | diff ../text.1 -

for program in $(grep -l '^fn main' ../stet.*); do
  cp "$program" src/main.stet
  stet run
done
