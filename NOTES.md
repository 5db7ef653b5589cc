# Notes

## Open questions
- **Should a disk that ignores modes be refused as an output?** FAT, exFAT and many network shares give every file one mode, often 0755 or 0777. Rule 9 can't be kept there unless the input allows as much, so the run is refused, even for an input of 0644. The hidden file has the disk's mode until then, but is empty. Piping the input in gets round it. The refusal could be kept just for outputs that more people could read.

## Rules that must always hold
1. I get back exactly the file that I packed, with its triangles in the same order and the same corner first in each.
2. Two corners count as one only when all their bits match, so 0 and -0 stay apart.
3. My normals are stored by the recipe that needs the fewest correction bits, and meaningless ones survive too.
4. A damaged packed file is refused. It never gives me a wrong model.
5. A run that fails never harms a file that I already have. The one exception is a disk that fails at the very last step, which syncs the output's folder. The exit code is then 2, although the new output is complete and in place.
6. A file that I pack today opens on any machine, and with every later version.
7. A crown shrinks many times over, and one of up to a million triangles reopens within a second.
8. Without `--as-is`, a file that's short of its header's count is never packed.
9. No output's mode, even for a moment, gives group or others a permission that its input file's doesn't.
10. A refused run leaves my files, and their permissions, as they were.

## Other rules
- The file's size says how many triangles it has. The count in its header is kept, and only used to tell whether the file is incomplete.
- Corners and edges are only found to be shared within a block. In version 1, a file of more than 2,097,152 triangles is cut into blocks of equal size. In version 2, a block, or a cell of a shuffled file, has at most 65,536.
- In version 2, a corner is only compared with the latest 24 that have its hash. A repeat that's missed costs space, and nothing else.
- A file that doesn't suit version 2 is packed in version 1, without a message. That includes a shuffled one of more than about 8 million triangles.
- A file counts as having changed while it's packed if it's replaced, if its size or time changes, or if a second reading differs from the first. A pipe is only read once.
- A recipe is chosen for each run of triangles, over all of them and not from a sample. A run has 32,768 in version 1, and 4,096 in version 2.
- A normal's correction bits are the binary digits of its three differences from the recipe's prediction, counted in floats, with the sign folded in. If recipes tie, any of them may be chosen.
- An output that ends with a slash is refused. So is a named pipe or a shell's `>(…)`, and /dev/stdout needs `--force`.
- A run that's interrupted or killed while it writes may leave a hidden file beside the output, until the next run that saves to that name.
- Only a file's contents are packed, and not its name, times or permissions. So a restored file's mode is limited by the packed file's, and not by the original's.
- The input's mode is looked at before and after it's read, and the output loses what it lacked at either time.
- /dev/stdin and /dev/stdout count as files if the shell has redirected them to files. Such an output loses its permissions just before it's written in place, and doesn't get them back if the write fails.
