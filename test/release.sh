#!/bin/sh
# An importer proves the package's claims again, by stricter rules than the package's own proof. So
# this releases a program that makes every call. slow/releases.sh does more, and without the cache.
set -eu
. test/importer.sh

echo "Checking that no call is left out"
sed -n 's/^pub fn \([A-Za-z_.]*\).*/\1/p' wander.stet | sort > "$scratch/public"
calls | cut -d ' ' -f 1 | sort | diff "$scratch/public" -

# Here the prover supposes that a lemma's lists and numbers fit the code that it passes them to. An
# importer's proof may not, so the lemma has to say so, in a `require` or a parameter's type.
echo "Checking that each lemma states its limits"
if ! nice -n 19 stet prove wander.stet -v > "$scratch/verdicts" 2>&1; then
  cat "$scratch/verdicts"
  exit 1
fi

if grep 'for values that code can hold' "$scratch/verdicts"; then exit 1; fi

calls | program | release
"$app/out/main"
