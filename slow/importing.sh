#!/bin/sh
# A program that adds the package proves the claims that its guards rest on, and doesn't get
# proofs/found/. So this does that with no cache. Run it from the project's top.
set -e
package=$(pwd)
folder=$(mktemp -d)
trap 'rm -rf "$folder"' EXIT

cd "$folder"
stet new . tool empty
stet add "$package" lab/staircase
cat > src/main.stet <<'PROGRAM'
import lab/staircase

fn main() { Console.print("{staircase.decode(staircase.encode([1, 2, 3]))}") }
PROGRAM
stet prove --fresh
stet prove deps --fresh

# Each program in README.md has to print the text that follows it.
nth_block() {
  awk -v fence="\`\`\`$1" -v n="$2" '/^```/ { on = $0 == fence && ++seen == n; next } on' \
    "$package/README.md"
}

for n in $(seq "$(grep -c '^```stet' "$package/README.md")"); do
  nth_block stet "$n" > src/main.stet
  stet run src/main.stet > printed
  nth_block text "$n" | diff - printed
done
