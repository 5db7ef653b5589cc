# Notes

## Rules that must always hold
1. I get back exactly the file that I packed, with its triangles in the same order and the same corner first in each. A copy has exactly its original's bytes.
2. Two corners count as one only when all their bits match, so 0 and -0 stay apart.
3. My normals are stored by the recipe that needs the fewest correction bits, and meaningless ones survive too.
4. A damaged packed file is refused. It never gives me a wrong model.
5. A run that fails never harms a file that I already have, and one that's refused leaves my files and their permissions as they were. In a command on a folder, this holds for each input separately. The one exception is a disk that fails at the very last step, which syncs the output's folder. The exit code is then 2, although the new output is complete and in place.
6. A file that I pack today opens on any machine, and with every later version.
7. A crown shrinks many times over, and one of up to a million triangles reopens within a second.
8. Without `--as-is`, a file that's short of its header's count is never packed.
9. No output's mode, even for a moment, gives group or others a permission that its input file's doesn't. Nor does an output ever let another group read or write, unless its input's mode lets everyone. The one exception is an execute permission that a disk which ignores modes gives by itself.
10. However a run with `--remove` ends, even by a kill or a power cut, each crown that it found is still there: as its original, or as a packed file that restores it exactly. With `--copy-others` so is each other file, as its original or its copy, within README.md's limits on what can be noticed. The one exception is a crown's outdated packed file, which `--force` replaces if TO is FROM.
11. Repeating a `pack-all` command never loses a crown that its earlier run archived, unless another crown has taken its name.
12. Two runs at once on one machine lose no file that they'd keep if run in turn.
13. A link below TO is never followed or replaced.

## Other rules
### Packing
- A file has an 84-byte header, and then 50 bytes for each triangle: a normal and three corners, each as three little-endian 32-bit floats, and a 2-byte tag. Its size says how many triangles it has.
- The count in bytes 80 to 83 is kept, and only used to tell whether a file or a pipe is incomplete. That's one with fewer than 84 bytes, or fewer whole triangles than the count. A number above 100,000,000, as a text file has, is no count. Extra triangles and stray bytes are fine.
- Corners and edges are only found to be shared within a block. In version 1, a file of more than 2,097,152 triangles is cut into blocks of equal size. In version 2, a block, or a cell of a shuffled file, has at most 65,536.
- In version 2, a corner is only compared with the latest 24 that have its hash. A repeat that's missed costs space, and nothing else.
- A shuffled file of more than about 8 million triangles is packed in version 1. A program from before version 2 refuses that version's files.
- A recipe is chosen for each run of triangles, over all of them and not from a sample. A run has 32,768 in version 1, and 4,096 in version 2. If recipes tie, any of them may be chosen.
- A normal's correction bits are the binary digits of its three differences from the recipe's prediction, counted in floats, with the sign folded in. They're a count for choosing a recipe, and not the bits that are written.
- A file counts as having changed while it's packed or copied if it's replaced, if its size or time changes, or if a second reading differs from the first. A pipe is only read once.
- Only a file's contents are packed, and not its name, times or permissions. So a restored file's mode is limited by the packed file's, and not by the original's.

### Outputs and their permissions
- An output that ends with a slash is refused. So is a named pipe or a shell's `>(…)`, and /dev/stdout needs `--force`.
- Restoring version 1 takes memory of about twice the file's size. A scan is only restored in memory if the output is a device or /dev/stdout.
- /dev/stdin and /dev/stdout count as files if the shell has redirected them to files. Such an output loses its permissions just before it's written in place, and doesn't get them back if the write fails.
- The input's mode, group and access list are looked at before and after it's read, and the output loses what it lacked at either time.
- What an input gives everyone is what its mode gives both group and others. So for another group, 640 counts as 600, 664 as 644, and 644 stays.
- An output may get an access list from its folder, or from the file that it replaces. One that only adds users narrows nothing.
- A run that's interrupted or killed may leave a hidden file beside an output or a new folder, until the next run that makes that name. An empty one is made and removed first if it matters which group that name will get. If it can't be made for a folder, the folder counts as being in another group.

### FROM and TO
- Only what's in FROM at the start counts, so TO may be FROM, or inside it. The other files in a TO that's a subfolder of FROM are ignored, even with `--copy-others`.
- FROM, TO and FOLDER may themselves be links. But if TO or FROM is named through a link that lies inside the other and leads out of it, the run is refused with exit code 2, and the message says to name the real folder. Such a link is judged by how its target is spelled, so it's refused even if a link outside would lead back in. The runtime's own advice, to edit package.stet, can still appear if the path has `..` after a name, or reaches that link through another one outside.
- A new folder follows the umask, and loses the permissions for group and others that its counterpart lacks. TO's counterpart is FROM. On a disk that ignores modes, if a new folder would give any of those, the inputs below it fail. Making the folder by hand gets round it.
- A missing TO is made at the start, to find out whether it can be. It's removed again if it's left empty, and so is a new folder whose inputs all failed.
- The rules of `pack` and `unpack` apply to each file. An output gets its input's modification time as nearly as the disk can store it. If the disk refuses that, the input fails.
- With `--copy-others`, `pack-all` copies packed files and `unpack-all` copies unpacked crowns, unchecked. An incomplete crown or a damaged packed file fails, and isn't copied instead.
- Each input gets one core, unless it's the only one, so four cores hold up to five in memory at once. The time grows in step with the number of files, whatever their names, though those whose paths differ only in case take turns on one core.
- A crown or a packed file that's too large for memory fails like any other, unless it's the only input. Then the run ends as `pack` does. A copy is made and compared in pieces, so it may have any size.

### An output that's there already
- A `same` output holds the same crown, or for a copy the same bytes, and is kept even with `--force`. It keeps its own time, and is only synced with `--remove`. If it's narrowed, so are its other hard links. If the system refuses to change its mode, it's treated as on a disk that ignores modes.
- One that can't be read counts as different. One that's a folder, a pipe or a device is never replaced or written to by a command on a folder.
- Of two inputs with one output, the first in the report gets it. The second is `same` or fails, even with `--force`. That covers `a.stl.trp` and `a.stl.TRP`, `A.stl` and `a.stl` on FAT, and with `--copy-others`, `a.stl` and `a.stl.trp`.
- A file is its own copy if TO is FROM, or if its output is a hard link to it. It's `same`, and keeps its mode even if it has an access list. With `--remove` it stays and fails if TO is FROM, while a hard link's name in FROM is deleted.
- If TO is FROM, `--copy-others --force` replaces an outdated `a.stl.trp` beside `a.stl`, which then fails as having changed.
- If FROM lies inside TO, with `--copy-others` one input's output may be another input. That file is never replaced, and with `--remove` an input that's the same as it stays and fails.

### Removal
- The folders on the way to an output are synced with it. On a disk that can't sync a folder, or lock a part of one, the originals stay, and fail.
- An original counts as having changed if it's been replaced, if its size or time has changed, or if it no longer matches its output.
- A run never waits for another's removal. An input stays and fails if another run is removing its output just then, or is removing an original whose output it is. Both inputs may fail. Names in one folder that differ only in case, or in spaces at their ends, count as one there.
- An original that fails only at its removal keeps its packed file or its copy. One that was removed just before a power cut may come back.

### The report
- It's printed when all the work is done, and so are the failures' reasons. There's none, and the exit code is 2, if FROM can't be read or TO can't be a folder.
- It has a line for each input, in the byte order of the paths, with `packed`, `unpacked`, `copied`, `ok`, `same`, `removed` or `failed`. A backslash, a control character or an invalid byte is shown as `\xNN`.
- A subfolder gets one `failed` if it can't be listed, or its names can't be looked up.
