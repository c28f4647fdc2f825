#!/bin/sh
# Makes each of README.md's two examples a program that adds the package, and expects it to print
# the block that follows it there. A program with no claims mustn't have to prove any of the
# package's. It would if a `pub fn` had a `proved require`.
set -e
package=$PWD
program=$(mktemp -d)
trap 'rm -rf "$program"' EXIT
cd "$program"

# Prints one of README.md's fenced blocks, counting from 1.
block() {
  awk -v wanted="$1" '/^```/ { fences++; next } fences == 2 * wanted - 1' "$package/README.md"
}

echo 'stet 2' > package.stet
stet add "$package" console/arbiter
for example in 1 3; do
  block $example > main.stet
  stet prove --thorough > proved.txt
  if grep claim proved.txt; then exit 1; fi
  stet run main.stet > printed.txt
  block $((example + 1)) | diff - printed.txt
done
