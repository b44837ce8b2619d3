// Packs a FASTA record a line at a time, and splices a gene that lies on its opposite strand.

import twobit { Builder, Sequence }

const record = """
  >toy contig, with repeats in lowercase
  ttaggNNNNNNNNTTACTTGCCctgaaaacacac
  GGCYTCCATggtggcNNNN
  """

// Each exon's start and end on the forward strand, as an annotation lists them.
const exons: List<(Int, Int)> = [(13, 22), (34, 43)]

fn pack_record(fasta: Str) -> Sequence {
  var builder = Builder()
  for line in fasta.lines() {
    if not line.starts_with(">") { builder.add_text(line) }
  }

  builder.finish()
}

fn main() {
  contig = pack_record(record)
  Console.print("forward   {contig}")
  Console.print("opposite  {contig.opposite()}")
  Console.print("intron    {contig.extract(22, 34, :opposite)}")

  // On the opposite strand, the last exon comes first.
  var gene = Builder()
  for (start, end) in reverse exons { gene.add_region(contig, start, end, :opposite) }
  Console.print("gene      {gene.finish()}")

  assembly = twobit.join([twobit.pack("GATTACA".repeat(100_000)), contig])
  Console.print("{assembly.size} letters take {assembly.storage().total()} bytes")
}
