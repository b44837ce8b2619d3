# Speed and memory
These times are for a day's work on a made-up genome of 3.1 billion letters that's masked like a human's, on a shared Xeon server with four cores and AVX-512. Times there vary by a fifth from one hour to the next.

| Job | Time |
|-|-|
| Pack 24 chromosomes from lines of 60 | 0.9 s |
| Read 10 million random regions of 100 to 300 letters | 2.2 s |
| Extract 2 million more | 0.5 s |
| Look up 10 million random letters | 1.0 s |
| Join 250,000 transcripts from 10 exons each, and unpack them | 0.7 s |
| Take each chromosome's opposite strand | 0.15 s |
| Cut each into pieces of a million letters, and join those | 0.5 s |
| Rebuild each with a change every 700 letters | 0.8 s |
| Unpack each | 0.35 s |
| Pack and keep 10 million reads of 150 letters | 0.35 s |
| Take each read's opposite strand, and unpack it | 0.4 s |
| In all | 8.0 s |

That's 9.4 s on one core, or about 10 s without AVX-512. It peaks at 1.3 GB, of which the genome is 0.8 GB. Random regions and letters mostly wait for memory.

Packing, unpacking, extracting, reversing or joining 262,144 letters or more is shared among the cores, and `STET_CORES=1` turns that off. A `Builder` uses one core.

On the same kind of machine, with the files in the system's cache, a genome of 3.1 billion letters is read from FASTA in 1.7 s, and saved in a file that's 0.15% over its packed size. Opening that and fetching 60 letters takes 1 ms and under 6 MB, and loading it all takes 0.5 s.

Loading is shared among the cores. On one core it's still quicker than reading such a genome in lines of 60, but may be slower than reading FASTA with no line breaks. While a sequence is loaded, it's held twice. While one is read from FASTA, its records are, so 300 million bases take 80 MB if they're masked like a human's, and 154 MB if every letter's case is random. Reading RNA, or DNA with many scattered Ns, may take as much memory as random case does, and a mix of those may take more.

Short reads also load more quickly than their FASTA is read. On four cores, opening and loading 2 million of 22 letters or 5 million of 150 takes about two thirds as long. It takes more memory, since the open file's index is held beside the genome: up to 1.6 GB for the 5 million, against up to 1.0 GB for reading them.

Switching names copies no letters. It takes under a millisecond for a human genome, and about 2 ms for 200,000 contigs. A genome that has all 1.7 million long names takes about a second, and 115 MB more while it's switched.

To time your own machine, run `stet build bench/day.stet -o tmp/day && tmp/day 100`. bench/long_sequence.stet times one long sequence, of any kind that bench/made_up.stet lists, and slow/human_file.sh and slow/loading.sh time the files.
