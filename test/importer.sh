#!/bin/sh
# Adds the package to a new program, as the README says to, and proves that program. An importer's
# checks make less use of the package's claims than its own do, so they can fail where those pass.
set -e

package=$(pwd)
work=$(mktemp -d)
trap 'rm -rf "$work"' EXIT

cd "$work"
stet new . tool empty
stet add "$package" dna/twobit
cat > src/main.stet <<'END'
must terminate

import dna/twobit

fn main() {
  Console.print("{twobit.pack("ttATGGCgtNNNag")}")
}
END

stet prove
