#!/bin/sh
# Adds the package to a new program, which is README.md's example. The program has no claims, so it
# mustn't have to prove any of the package's. It would if a `pub fn` had a `proved require`.
set -e
package=$PWD
program=$(mktemp -d)
trap 'rm -rf "$program"' EXIT
cd "$program"
echo 'stet 2' > package.stet
awk '/^```/ { is_code = /stet/; next } is_code' "$package/README.md" > main.stet
stet add "$package" console/arbiter
stet prove --thorough > proved.txt
if grep claim proved.txt; then exit 1; fi
stet run main.stet > printed.txt
diff - printed.txt <<'END'
ScccVpccccpcVccpccccpccc
SpccVcVpVcVcVpVcVcVpcccc
[7, 7, 7, 7, 7, 0, 0, 0]
END
