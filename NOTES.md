# Notes

## Open questions
- **What is the laboratory's layout?** SPEC.md calls the format invented, and gives no bytes. This program assumes an 84-byte header and then 50 bytes for each triangle, as README.md sets out, which is also how binary STL is laid out. A file in another layout is still restored exactly, but hardly shrinks.
- **How large is a crown?** SPEC.md asks that files reopen within a second, and gives no size. This program takes that to cover a million triangles (50 MB), several times a usual crown.
- **Is speed worth 5% of the packed size?** The ticket for the tuning asked for time and then memory, and SPEC.md only for files that shrink many times over. So scans are packed in version 2 of the format, which is about ten times as quick as version 1, and leaves a day's crowns 5% larger, and some of them 10%. Meshes on a regular grid lose more: up to 25%, and a flat one is three times as large, though it still shrinks 300 times. A program from before version 2 refuses those files.
- **Should a file with fewer triangles than its header says be refused?** It's packed as it is, without a message, since some exporters get the count wrong. But a copy that has stalled looks just the same, and a laboratory that then deletes its original has lost the rest. A warning or a refusal would catch that.
- **Should a private file stay private?** Permissions aren't packed. So a crown that only its owner may read gives a packed file, and a restored one, that anyone may read under the usual umask. The output could take the input's permissions instead.
- **Do very large shuffled files matter?** Above about 8 million triangles, or 2 million from a pipe, one is cut into blocks that share few corners. With 9 million it shrinks 2.6 times, and with 8 million, 8 times. Doing better needs a new version of the format.
- **May a run that fails have replaced its output?** Rule 5 has one exception. If the disk fails at the very last step, which syncs the output's folder, the exit code is 2 although the new output is complete and in place. It could be a warning instead, but then exit code 0 wouldn't mean that the output survives a power cut.
- **Should the output be allowed to be a pipe?** A named pipe or a shell's `>(…)` is refused, and /dev/stdout needs `--force`. SPEC.md only speaks of files.

## Rules that must always hold
1. I get back exactly the file that I packed, with its triangles in the same order and the same corner first in each.
2. Two corners count as one only when all their bits match, so 0 and -0 stay apart.
3. My normals are stored by the recipe that needs the fewest correction bits, and meaningless ones survive too.
4. A damaged packed file is refused. It never gives me a wrong model.
5. A run that fails never harms a file that I already have.
6. A file that I pack today opens on any machine, and with every later version.
7. A crown shrinks many times over, and reopens within a second.

## Other rules
- The file's size says how many triangles it has. The count in its header is kept, but not trusted.
- Corners and edges are only found to be shared within a block. In version 1, a file of more than 2,097,152 triangles is cut into blocks of equal size. In version 2, a block, or a cell of a shuffled file, has at most 65,536.
- In version 2, a corner is only compared with the latest 24 that have its hash. A repeat that's missed costs space, and nothing else.
- A file that doesn't suit version 2 is packed in version 1, without a message. That includes a shuffled one of more than about 8 million triangles.
- A file counts as having changed while it's packed if it's replaced, if its size or time changes, or if a second reading differs from the first. A pipe is only read once.
- A recipe is chosen for each run of triangles, over all of them and not from a sample. A run has 32,768 in version 1, and 4,096 in version 2.
- A normal's correction bits are the binary digits of its three differences from the recipe's prediction, counted in floats, with the sign folded in. If recipes tie, any of them may be chosen.
- An output that ends with a slash is refused.
- A run that's interrupted or killed while it writes may leave a hidden file beside the output, until the next run that saves to that name.
- Only a file's contents are packed, and not its name, times or permissions.
