#!/bin/sh
# Callers copy the README's examples, so this runs them in a new program that has added the package.
. test/support/new_program.sh

examples=$(grep -c '^```stet$' "$package/README.md")
for n in $(seq "$examples"); do
  # These take the nth block of Stet, and the indented lines after the nth "That prints:".
  awk -v n=$n '/^```/ { inside = ($0 == "```stet" && ++seen == n); next } inside' \
    "$package/README.md" > example$n.txt
  awk -v n=$n '/^That prints:/ { inside = (++seen == n); next } /^[^ ]/ { inside = 0 }
               inside && sub(/^    /, "")' "$package/README.md" > promised.txt

  echo "Example $n prints what the README says."
  cp example$n.txt src/main.stet
  stet run src/main.stet > printed.txt
  diff promised.txt printed.txt
done

echo "A second machine of the same name is refused, and doesn't replace the first."
# This repeats the lines that add the baler, from the empty map to the next blank line.
awk 'adding && /^$/ { printf "%s", lines; adding = 0 }
     adding { lines = lines $0 "\n" }
     /var machines/ { adding = 1 }
     { print }' example1.txt > src/main.stet
if stet run src/main.stet 2> refusal.txt; then
  echo "Two balers went in, and nothing said that one was lost."
  exit 1
fi
grep "it already exists" refusal.txt
