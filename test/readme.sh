#!/bin/sh
# Runs each of README.md's examples in a new program, by the commands that it gives, and compares
# what it prints with the text that follows it.
set -e
package=$(pwd)
folder=$(mktemp -d)
trap 'rm -rf "$folder"' EXIT

# Prints the nth block in the given language.
block() {
  awk -v fence="\`\`\`$1" -v n="$2" '
    /^```/ { inside = ($0 == fence && ++seen == n); next }
    inside
  ' "$package/README.md"
}

cd "$folder"
stet new . tool empty
stet add "$package" lab/coilfloat
examples=$(grep -c '^```stet$' "$package/README.md")
for n in $(seq "$examples"); do
  block stet "$n" > src/main.stet
  stet run > printed.txt
  block text "$n" | diff - printed.txt
done
