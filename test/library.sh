#!/bin/sh
# Adds the library to a new project, as a user would, and runs the demo there. It starts in an empty
# folder.
set -eu

project=$(cd "$(dirname "$0")/.." && pwd)
stet new user tool empty
cd user
stet add "$project" harbor/quota_pool
sed 's|^import quota_pool|import harbor/quota_pool|' "$project/example/demo.stet" > src/main.stet
stet run src/main.stet > printed.txt
grep -q '^Pia earns 120.00$' printed.txt
grep -q '^Ada has 20.000 kg uncovered$' printed.txt
grep -q "^Ada's balance is -105.00$" printed.txt
grep -q '^Pia hands Bea 10.000000 kg$' printed.txt
