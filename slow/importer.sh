#!/bin/sh
# Adds the package to a new program, as the README says to, and proves that program. An importer's
# checks make less use of the package's claims than its own do, so they can fail where those pass.
# Run it from the top of the package.
set -e

package=$(pwd)
. test/common.sh

cd "$work"
stet new . tool empty
stet add "$package" dna/twobit
cat > src/main.stet <<'END'
must terminate

import dna/twobit { Builder }
import dna/twobit/fasta
import dna/twobit/genomes { Genome }

// This makes every public call that needs no files, and the package has no grant yet.
fn main() {
  contig = twobit.pack("ttATGGCgtNNNag")
  var builder = Builder()
  builder.add_text(contig.unpack())
  builder.add_text(contig.letters(7, 14))
  builder.add(contig.opposite())
  builder.add_region(contig, 2, 7)
  whole = twobit.join([builder.finish(), contig.extract(7, 14, :opposite)])
  Console.print("{whole} {whole.letter(0) else 0} {whole.storage().total()} {whole == contig}")

  var genome = Genome(), reader = fasta.Reader()
  genome.add("contig", contig, "a toy")
  genome.switch_names(:long)
  fasta.write_with(genome, 10, piece => reader.add(piece))
  Console.print("{reader.finish() == genome} {genome.list().size} {genome.get("contig") == contig}")
}
END

stet prove

printf '  may use files\n' >> package.stet
sed -i 's/^  may run nothing/&\n  may edit ./' package.stet
cat > src/main.stet <<'END'
must terminate

import grants
import io
import dna/twobit/fasta
import dna/twobit/genome_file

// This makes the rest.
fn main() {
  folder = grants.writable(".")
  genome_file.save(fasta.read(io.open("in.fa")), folder, "saved")
  file = genome_file.open(io.open("saved"))
  fasta.write(file.load(), folder, "out.fa")
  whole = file.load_sequence("a")
  Console.print("{file.list().size} {file.letters("a", 1, 3).size} {file.extract("a", 0, 4) == whole}")
}
END

stet prove
printf '>a\nACgt\n' > in.fa
stet run src/main.stet
cmp in.fa out.fa
