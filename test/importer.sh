# What the scripts that release an importing program share. They start in the package's folder.

package=$PWD
scratch=$(mktemp -d)
trap 'rm -rf "$scratch"' EXIT
app=$scratch/app

# Releases the program that's on standard input, as its author would on a new machine: in a new
# project, with the package freshly added, and with no proofs from a cache.
release() (
  echo "Releasing $1"
  rm -rf "$app"
  stet new "$app" tool empty > /dev/null
  cd "$app"
  cat > src/main.stet
  stet add "$package" local/wander

  # Scripts that time themselves may be running beside this one.
  nice -n 19 stet release --fresh
)
