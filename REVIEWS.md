# Reviews

## 2027-01-09, of b98854b
One bug was found, and it only costs time. The first two points for the owner lose data, and matter more.

### Bug: one file's name can make `--copy-others` take minutes
**Input.** A file has the name of a large folder beside it, in another case:

    mkdir -p lab/dicom; echo x > lab/DICOM; (cd lab/dicom; seq 10000 | xargs touch)
    tmp/main pack-all --copy-others lab store

**Right answer.** It should take seconds. README.md gives 7 to 9 s for 60,000 small files, and with `DICOM` renamed to `DICOMDIR` this takes 4 s.

**What it did.** It took 4 min 9 s, and 31 s with 3,000 files. The report was right. A file named just a space, at the top of FROM, does the same to all the files after it, in any subfolder: 3,000 took 29 s in place of 1 s, and `unpack-all` took 26 s.

### For the owner to decide
Each was seen. All follow the ticket, or a limit that README.md or NOTES.md gives.
1. **The same command, run twice, can lose a crown for good.** Let lab hold a revised `a.stl` and an outdated `a.stl.trp`, as it may after packing in place. `pack-all --copy-others --remove --force lab store` packs and removes the crown, and `a.stl.trp` fails with "it already exists". Run it again, and the outdated file replaces the crown's only copy, with exit code 0. The same happens if `--force` is only added the second time, as that message invites. Even an `a.stl.trp` that's junk replaces a good packed file. Should a copy ever replace a packed crown?
2. **Two runs in opposite directions do lose files.** With the same 40 small files in lab and store, I started `pack-all --copy-others --remove lab store` and `… store lab` together, 150 times. 73 of the 6,000 files were then in neither folder. README.md warns of it, but it needs no unlucky instant beyond starting both at once. Should one run wait, or be refused?
3. **`--remove` deletes a half-written crown that passes for complete.** That happened to one whose size was reserved and whose second half was zeros, and to one with a count of 0 that ended inside a triangle. Each was `removed`, with no warning. Its bytes are kept, but a writer that comes back finds it gone.
4. **A private file can become readable by another group.** A crown with mode 640 and group 1234 got a packed file with mode 640 and the user's own group.
5. **A copy isn't executable.** After `--remove`, nothing records that a case's `run.sh` had mode 755.
6. **An input that fails at its removal may still have narrowed a mode,** which rule 10 could be read to forbid. In `pack-all --copy-others --remove lab/old lab`, `old/a.xml` (600) had the bytes of the input `a.xml` (644), and failed. `a.xml` ended up as 600.

### Tried, with nothing found
- 2,526 generated meshes came back exactly, 1,522 of them in version 2. They had sizes at the edges of runs and blocks, fans, grids, repeated, flipped and collapsed triangles, NaNs, odd tags and stray bytes. So did a file of 4.4 GB.
- Crowns of a million triangles, in 28 combinations of mesh, order, normals and pipe, all reopened within a second, the slowest in 0.89 s. One written as text took 1.9 s, and only shrank 1.3 times.
- In 2,500 random runs with FROM and TO overlapping, and rival names, each report agreed with the files.
- 150 runs with `--remove`, while the inputs were appended to or replaced, lost nothing.
- Odd and long names, dates from 1901 to 2400, hard links, links, pipes and folders in an output's place, a packed file cut short, limits on file size and open files, and piping `pack` into `unpack`.

Not tried: a user other than root, a real FAT drive or share, a power cut, and a real scan. The choice of recipe was only read.

## 2027-01-09, second review, of 3c8b4bf
No new bug was found. The code hasn't changed since the review above, so its bug and its six points stand.

### For the owner to decide
Each was seen. The first four follow a ticket, or a limit that README.md gives. The first two lose data.
1. **`--remove` deletes another user's file while it's still being written.** A writer had `lab/photo.jpg` open, and paused halfway. The file was another user's, and the run lacked root's privileges. `pack-all --copy-others --remove lab store` said `removed`, with exit code 0, and the second half was lost. That's an ordinary setup if the scanner has its own account, and a copy has no header's count to protect it. Should a file stay, or get a warning, when the system can't tell whether it's open?
2. **A regular run with `--remove --force` replaces what it archived before.** After `notes.txt` was archived, `echo tuesday >> lab/notes.txt` made a new file of that name. The next run replaced the only copy of Monday's notes with that one line. The report said `removed` both times, so nothing shows that a file was replaced. README.md only warns of this for crowns. Should the report say when it replaces one?
3. **A crown that's private through its folder or its access list becomes readable.**
   - lab had mode 700 and its crown 644. With store made beforehand by `mkdir`, the packed file was 644 in a folder of 755, which anyone can read.
   - A crown's access list let in one colleague and shut out its group, which shows as mode 640. The packed file was 640 with no list, so the whole group can read it.
4. **`verify` doesn't cover copies.** After `--copy-others --remove`, I emptied an order form in store. `verify store` exited with 0, and counted it as ignored. Nothing can check a copy once its original is gone.
5. **Version 2 can cost more space than README.md says,** which is up to 25% for a regular grid, and three times for a flat one. Each of these has about 100,000 triangles, and is compared with the same file piped into `pack`:
   - A smooth grid with a spacing of 1/16, and heights rounded to 1/1024, was 65% larger. It still shrank 43 times.
   - A flat grid on whole numbers was 5.5 times as large, at 6 KB.
   - A crown written in four passes, each of every fourth triangle, was 59% larger. It shrank 8.8 times in place of 14.

### Tried, with nothing found
- **The choice of recipe.** A separate program in C costed all 143 recipes for 8,000 runs of 2,000 files, in both versions. They had mixed recipes, normals a few floats off, and tiny, huge and flattened shapes. The stored recipe was always a cheapest one.
- **Other processors.** 1,000 files, half with NaNs and infinities, were packed to the same bytes and restored exactly by the code for AVX-512, for AVX2 and for plain x86-64. A million triangles reopened within 0.5 s with each, and on one core. Two files don't open under valgrind, but both do natively with AVX2, and valgrind gets the sign of zero wrong in fused multiply-adds.
- **Exporters' habits.** 31 meshes that were doubled, two-sided, flipped, sorted, rounded or colored all shrank at least 5 times.
- **Forged files.** Of 30,000 that were damaged and given a right outer checksum, each was refused or restored exactly, with no panic. One too large for memory failed alone.
- **Permissions,** with root's privileges dropped: read-only and unreadable files and folders, folders that can only be written to, another owner's outputs, and odd umasks.
- **Failing calls** in the built program, in 25 ways, such as a full disk, failed syncs, and no locks, hard links or dates. Each original stayed, or was reported as `removed` and came back exactly.
- **Interruptions.** 150 runs with `--remove` were interrupted, ended or paused, and then repeated. 100 times, three ran at once in the same direction. Nothing was lost.
- 2,015 names with invalid bytes or private characters, folders 1,200 deep, paths of 6,000 bytes, 14 spellings of FROM and TO, pipes that stall for 40 s, and a file that another program has a lease on.

Still not tried: a real second account, a real FAT drive or share, a power cut, a processor other than x86-64, and a real scan.
