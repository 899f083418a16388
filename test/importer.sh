# What the scripts that release an importing program share. They start in the package's folder.

package=$PWD
scratch=$(mktemp -d)
trap 'rm -rf "$scratch"' EXIT
app=$scratch/app

# Releases the program that's on standard input as its author would, in a new project with the
# package freshly added. The arguments are for `stet release`.
release() (
  rm -rf "$app"
  stet new "$app" tool empty > /dev/null
  cd "$app"
  cat > src/main.stet
  stet add "$package" local/wander

  # Scripts that time themselves may be running beside this one.
  nice -n 19 stet release "$@"
)

# Prints the name of each of the package's calls, and a line that makes it.
calls() {
  cat <<'END'
build _ = walk
Walk.chance Console.print("{walk.chance("a", "b").to_float()}")
Walk.table Console.print("{walk.table()}")
Walk.lingering Console.print("{walk.lingering()}")
Walk.walker _ = walk.walker("a", 1)
Walker.place Console.print(walk.walker("a", 1).place())
Walker.step var robot = walk.walker("a", 1); Console.print(robot.step())
Walker.send_to var cleaner = walk.walker("a", 1); Console.print("{cleaner.send_to("b")}")
Walk.travel_times _ = walk.travel_times()
TravelTimes.between Console.print("{walk.travel_times().between("a", "b") is none}")
Walk.with_momentum _ = walk.with_momentum()
MomentumWalk.row Console.print("{walk.with_momentum().row("a", "b")}")
MomentumWalk.turning_back Console.print("{walk.with_momentum().turning_back()}")
MomentumWalk.walker _ = walk.with_momentum().walker("a", 1)
MomentumWalker.place Console.print(walk.with_momentum().walker("a", 1).place())
MomentumWalker.step var rover = walk.with_momentum().walker("a", 1); Console.print(rover.step())
MomentumWalker.send_to var van = walk.with_momentum().walker("a", 1); _ = van.send_to("b")
MomentumWalk.travel_times _ = walk.with_momentum().travel_times()
END
}

# Prints a program that makes the calls that are on standard input. It asks for what the package
# promises of itself, as a careful author's would.
program() {
  cat <<'END'
must only panic explicitly
must terminate

import local/wander { Place }

fn main() {
  walk = wander.build([Place { name: "a", share: 1 }, Place { name: "b", share: 2 }], [("a", "b")])
END
  sed 's/^[^ ]*/ /'
  echo "}"
}
