#!/bin/sh
# Releases programs that import the package, and runs them. Each takes about a minute.
set -eu
. test/importer.sh

# Releases a program as on a new machine. The search for a proof differs from one program to the
# next, so one that's long here could fail in a program that we haven't tried.
release_afresh() {
  echo "Releasing $1"
  release --fresh
  if [ -d "$app/proofs/found" ]; then
    echo "These proofs took a long search, and need more steps:" $(ls "$app/proofs/found")
    exit 1
  fi
}

# Prints one of README.md's blocks, given its language and its number among those.
readme() {
  awk -v fence='```'"$1" -v wanted="$2" '/^```/ { on = $0 == fence && ++n == wanted; next } on' README.md
}

# The released program succeeds, and prints just what's on standard input.
prints() {
  "$app/out/main" > "$scratch/printed" < /dev/null
  diff - "$scratch/printed"
}

readme stet 1 | release_afresh "README.md's first example"
readme text 1 | prints

release_afresh "a map of one place" <<'END'
import local/wander { Place }

fn main() {
  Console.print("{wander.build([Place { name: "a", share: 1 }], []).lingering()}")
}
END
echo 1 | prints

{
  readme stet 1 | sed '$d'
  { readme stet 2; readme stet 3; cat; } <<'END' | sed 's/^./  &/'
Console.print("{walk.lingering()}")
Console.print("{walk.chance("hall", "lab")}")
Console.print(rover.send_to("store").join(" "))
Console.print(rover.place())
END
  echo "}"
} | release_afresh "all of README.md's examples"
{ readme text 1; readme text 2; readme text 3; printf '%s\n' 0 5/8 store store; } | prints

sed 's|^import wander|import local/wander|' demo/main.stet | release_afresh "the demo"
stet run demo/main.stet | prints

release_afresh "a map that's cut in two" <<'END'
import local/wander { Place }

fn main() {
  _ = wander.build([Place { name: "a", share: 1 }, Place { name: "b", share: 1 }], [])
}
END
status=0
"$app/out/main" 2> "$scratch/printed" || status=$?
test $status = 1
grep 'cut off from each other: (a), (b)' "$scratch/printed"

calls | program | release_afresh "a program that makes every call"

# A release only proves the claims that its own calls need.
calls | while read -r call; do
  echo "$call" | program | release_afresh "a program that calls ${call%% *}"
  "$app/out/main"
done
