# Reviews

## 2027-01-09, of b98854b
One bug was found, and it only costs time. The first two points for the owner lose data, and matter more.

### Bug: one file's name can make `--copy-others` take minutes
**Input.** A file has the name of a large folder beside it, in another case:

    mkdir -p lab/dicom; echo x > lab/DICOM; (cd lab/dicom; seq 10000 | xargs touch)
    tmp/main pack-all --copy-others lab store

**Right answer.** It should take seconds. README.md gives 7 to 9 s for 60,000 small files, and with `DICOM` renamed to `DICOMDIR` this takes 4 s.

**What it did.** It took 4 min 9 s, and 31 s with 3,000 files. The report was right. A file named just a space, at the top of FROM, does the same to all the files after it, in any subfolder: 3,000 took 29 s in place of 1 s, and `unpack-all` took 26 s.

### For the owner to decide
Each was seen. All follow the ticket, or a limit that README.md or NOTES.md gives.
1. **The same command, run twice, can lose a crown for good.** Let lab hold a revised `a.stl` and an outdated `a.stl.trp`, as it may after packing in place. `pack-all --copy-others --remove --force lab store` packs and removes the crown, and `a.stl.trp` fails with "it already exists". Run it again, and the outdated file replaces the crown's only copy, with exit code 0. The same happens if `--force` is only added the second time, as that message invites. Even an `a.stl.trp` that's junk replaces a good packed file. Should a copy ever replace a packed crown?
2. **Two runs in opposite directions do lose files.** With the same 40 small files in lab and store, I started `pack-all --copy-others --remove lab store` and `… store lab` together, 150 times. 73 of the 6,000 files were then in neither folder. README.md warns of it, but it needs no unlucky instant beyond starting both at once. Should one run wait, or be refused?
3. **`--remove` deletes a half-written crown that passes for complete.** That happened to one whose size was reserved and whose second half was zeros, and to one with a count of 0 that ended inside a triangle. Each was `removed`, with no warning. Its bytes are kept, but a writer that comes back finds it gone.
4. **A private file can become readable by another group.** A crown with mode 640 and group 1234 got a packed file with mode 640 and the user's own group.
5. **A copy isn't executable.** After `--remove`, nothing records that a case's `run.sh` had mode 755.
6. **An input that fails at its removal may still have narrowed a mode,** which rule 10 could be read to forbid. In `pack-all --copy-others --remove lab/old lab`, `old/a.xml` (600) had the bytes of the input `a.xml` (644), and failed. `a.xml` ended up as 600.

### Tried, with nothing found
- 2,526 generated meshes came back exactly, 1,522 of them in version 2. They had sizes at the edges of runs and blocks, fans, grids, repeated, flipped and collapsed triangles, NaNs, odd tags and stray bytes. So did a file of 4.4 GB.
- Crowns of a million triangles, in 28 combinations of mesh, order, normals and pipe, all reopened within a second, the slowest in 0.89 s. One written as text took 1.9 s, and only shrank 1.3 times.
- In 2,500 random runs with FROM and TO overlapping, and rival names, each report agreed with the files.
- 150 runs with `--remove`, while the inputs were appended to or replaced, lost nothing.
- Odd and long names, dates from 1901 to 2400, hard links, links, pipes and folders in an output's place, a packed file cut short, limits on file size and open files, and piping `pack` into `unpack`.

Not tried: a user other than root, a real FAT drive or share, a power cut, and a real scan. The choice of recipe was only read.
