# How the letters are stored

## In memory
Each block of 32,768 letters has two bits for each letter, a record of where its lowercase is, and one for each other letter that it holds, such as N. Each record is runs, at 4 bytes a run, or a bitmap, at a bit a letter rounded up to 8 bytes, whichever is smaller. Cutting and joining make that choice again.

A `Sequence` is 48 bytes. A read of up to 152 uppercase bases fits inside those, and anything else takes one allocation.

## In a saved file
Numbers are little-endian, and checksums are CRC-32C.

| Part | Its bytes |
|-|-|
| Header | `twobit`, a 0 and the version, which is 1. Then the file's size and the index's size, 8 bytes each, and a checksum of those 24 bytes |
| Index | It's cut into pages of 65,536 bytes, apart from the last. Each is followed by a checksum of the header's 24 bytes and all pages so far, which the index's size leaves out. An empty index has no pages |
| Blocks | Each sequence's blocks of 32,768 letters, apart from its last, in order and with nothing between |

For each sequence, the index has the name's size (8 bytes), the name, the description's size (8), the description and the number of letters (8), and then each block's size (4) and checksum (4).

A block starts with its codes, four to a byte from the lowest bits up, and padded with zeros to a multiple of 8 bytes. A, C, T and G are 0 to 3, and any other letter is 0. Then comes a record for its lowercase, if it has any, and one for each other letter that it has, in rising order. A record has:
- The letter in uppercase, or `a` for the record of lowercase.
- 0x80 for runs, or 0x81 for a bitmap, whichever is smaller. Runs win a tie.
- The size of its marks plus 0x8000, in 2 bytes.
- The marks. Runs are each one's start and end in the block, 2 bytes each. A bitmap has a bit for each letter, from the lowest up, and is padded with zeros to a multiple of 8 bytes.
