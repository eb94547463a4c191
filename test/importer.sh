#!/bin/sh
# Adds the package to a new program, as README.md says to, and releases that program.
set -eu

package=$PWD
scratch=$(mktemp -d)
trap 'rm -rf "$scratch"' EXIT
cd "$scratch"
stet new importer tool empty
cd importer
stet add "$package" scope/outline

cat > src/main.stet <<'END'
import scope/outline { Outline, Row }

fn main() {
  is_folder: List<Bool> = [true, Env.args().is_empty()]
  var view = Outline<Int>.new([Row { node: 0 }, Row { node: 1 }])
  move = view.run(:up, 1, (parent, _) => is_folder[parent else 0])
  Console.print("{move?.to.position else -1}")
}
END

stet release
test "$(out/main)" = 0
