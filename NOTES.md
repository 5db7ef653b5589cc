# Notes

## Rules that must always hold
1. I get back exactly the file that I packed, with its triangles in the same order and the same corner first in each. A copy has exactly its original's bytes.
2. Two corners count as one only when all their bits match, so 0 and -0 stay apart.
3. My normals are stored by the recipe that needs the fewest correction bits, and meaningless ones survive too.
4. A damaged packed file is refused. It never gives me a wrong model.
5. A run that fails never harms a file that I already have, and one that's refused leaves my files and their permissions as they were. In a command on a folder, this holds for each input separately. The one exception is a disk that fails at the very last step, which syncs the output's folder. The exit code is then 2, although the new output is complete and in place.
6. A file that I pack today opens on any machine, and with every later version.
7. A crown shrinks many times over, and one of up to a million triangles reopens within a second.
8. Without `--as-is`, a file that's short of its header's count is never packed.
9. No output's mode, even for a moment, gives group or others a permission that its input file's doesn't. Nor does an output ever let another group read or write, unless its input's mode lets everyone. The one exception is an execute permission that a disk which ignores modes gives by itself.
10. However a run with `--remove` ends, even by a kill or a power cut, each crown that it found is still there: as its original, or as a packed file that restores it exactly. With `--copy-others` so is each other file, as its original or its copy, within README.md's limits on what can be noticed. The one exception is a crown's outdated packed file, which `--force` replaces if TO is FROM.
11. Repeating a `pack-all` command never loses a crown that its earlier run archived, unless another crown has taken its name.
12. Two runs at once on one machine lose no file that they'd keep if run in turn.
13. A link below TO is never followed or replaced.

## Other rules
- The file's size says how many triangles it has. The count in its header is kept, and only used to tell whether the file is incomplete.
- Corners and edges are only found to be shared within a block. In version 1, a file of more than 2,097,152 triangles is cut into blocks of equal size. In version 2, a block, or a cell of a shuffled file, has at most 65,536.
- In version 2, a corner is only compared with the latest 24 that have its hash. A repeat that's missed costs space, and nothing else.
- A file that doesn't suit version 2 is packed in version 1, without a message. That includes a shuffled one of more than about 8 million triangles.
- A file counts as having changed while it's packed or copied if it's replaced, if its size or time changes, or if a second reading differs from the first. A pipe is only read once.
- A recipe is chosen for each run of triangles, over all of them and not from a sample. A run has 32,768 in version 1, and 4,096 in version 2.
- A normal's correction bits are the binary digits of its three differences from the recipe's prediction, counted in floats, with the sign folded in. If recipes tie, any of them may be chosen.
- An output that ends with a slash is refused. So is a named pipe or a shell's `>(…)`, and /dev/stdout needs `--force`.
- A run that's interrupted or killed while it writes may leave a hidden file beside the output, until the next run that saves to that name.
- Only a file's contents are packed, and not its name, times or permissions. So a restored file's mode is limited by the packed file's, and not by the original's. `pack-all` and `unpack-all` carry a date by giving each output its input's modification time, as nearly as the disk can store it. If the disk refuses that, the input fails.
- The input's mode, group and access list are looked at before and after it's read, and the output loses what it lacked at either time.
- An output counts as being in another group if its own access list, which it may get from its folder or from the file that it replaces, lets another group in. A list that only adds users changes nothing.
- A file that's its own copy, because TO is FROM or the output is a hard link to the input, keeps its mode even if it has an access list. Narrowing it would shut the list's users out of the input.
- If it matters which group a new output or folder will get, an empty hidden file is first made in its place and removed, to find out. A kill may leave that file, until the next run makes that name. If it can't be made for a folder, the folder counts as being in another group.
- /dev/stdin and /dev/stdout count as files if the shell has redirected them to files. Such an output loses its permissions just before it's written in place, and doesn't get them back if the write fails.
- A crown or a packed file that's too large for memory fails like any other, unless it's the only input. Then the run ends as `pack` does. A copy is made and compared in pieces, so it may have any size.
- A copy is a new file like any other output, so it doesn't get its original's permission to execute, its owner or its attributes.
- With `--copy-others`, `pack-all` copies packed files and `unpack-all` copies unpacked crowns, unchecked, as they do any other file.
- If TO is FROM, `--copy-others --force` replaces an outdated `a.stl.trp` beside `a.stl`, which then fails as having changed.
- An output that's a hard link to the file that would be copied is `same`, and `--remove` deletes the name in FROM.
- Of two inputs with one output, the first in the report gets it. The second is `same` or fails, even with `--force`. That covers `a.stl.trp` and `a.stl.TRP`, `A.stl` and `a.stl` on FAT, and with `--copy-others`, `a.stl` and `a.stl.trp`.
- On a disk that ignores modes, if a new folder would give group or others anything that its counterpart lacks, the inputs below it fail. Making the folder by hand gets round it.
- The report and the failures' reasons are printed when all the work is done.
- With both `--force` and `--remove`, no original is deleted until every output has been written.
- A run never waits for another's removal. An input stays and fails if another run is removing its output just then, or is removing an original whose output it is. Both inputs may fail. Names in one folder that differ only in case, or in spaces at their ends, count as one there.
- On a disk that can't sync a folder, or lock a part of one, `--remove` keeps the originals, and they fail.
- An original that fails only at its removal keeps its packed file or its copy. One that was removed just before a power cut may come back.
- An existing output that can't be read counts as different. One that's a folder, a pipe or a device is never replaced or written to by a command on a folder.
- A `same` output keeps its own time, and is only synced with `--remove`. If it has other hard links, they lose the permissions too. If the system refuses to change its mode, it's treated as on a disk that ignores modes.
- A subfolder is unreadable if it can't be listed, or its names can't be looked up.
- FROM, TO and FOLDER may themselves be links. But if TO or FROM is named through a link that lies inside the other and leads out of it, the run is refused with exit code 2, and the message says to name the real folder. Such a link is judged by how its target is spelled, so it's refused even if a link outside would lead back in. The runtime's own advice, to edit package.stet, can still appear if the path has `..` after a name, or reaches that link through another one outside.
- TO's counterpart is FROM. A missing TO is made at the start, to find out whether it can be. It's removed again if it's left empty, and so is a new folder whose inputs all failed.
