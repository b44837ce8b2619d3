#!/bin/sh
# Adds the package to a new program, as the README says to, and proves that program. An importer's
# checks make less use of the package's claims than its own do, so they can fail where those pass.
# Run it from the top of the package.
set -e

package=$(pwd)
work=$(mktemp -d)
trap 'rm -rf "$work"' EXIT

cd "$work"
stet new . tool empty
stet add "$package" dna/twobit
cat > src/main.stet <<'END'
must terminate

import dna/twobit { Builder }

// This makes every public call.
fn main() {
  contig = twobit.pack("ttATGGCgtNNNag")
  var builder = Builder()
  builder.add_text(contig.unpack())
  builder.add_text(contig.letters(7, 14))
  builder.add(contig.opposite())
  builder.add_region(contig, 2, 7)
  whole = twobit.join([builder.finish(), contig.extract(7, 14, :opposite)])
  Console.print("{whole} {whole.letter(0) else 0} {whole.storage().total()} {whole == contig}")
}
END

stet prove
