# tripack

tripack saves space in a dental laboratory's archive. It packs a crown model to about a tenth of its size, and gives back exactly the same bytes within a second. It can also archive a whole folder of cases, with their order forms and photographs.

It's made for binary STL files, and others that list triangles in the same way. Such a file repeats each corner many times, and stores a facing direction, or normal, that the corners already imply. tripack keeps each corner once, and works the normals out again as the exporting program did. Any other file comes back exactly too, but may not shrink.

## Pack a crown
Run these commands from the top of the project. They build the program as tmp/main, make up a crown, pack it and restore it.

    stet build
    cd tmp
    python3 ../test/make_crown.py crown.stl
    ./main pack crown.stl crown.stl.trp
    ./main unpack crown.stl.trp restored.stl
    cmp crown.stl restored.stl

`cmp` prints nothing, since the two files are identical. To see where the packed bytes went, run `./main info crown.stl.trp`.

An output that exists is only replaced if you add `--force`. A crown that has fewer triangles than its header says, such as one that's still arriving, is refused unless you add `--as-is`.

## Archive a folder of cases
In the same place, make a folder with one case in it. Then archive it, verify the archive, and restore it to a new folder.

    mkdir -p lab/case-1
    cp crown.stl lab/case-1/crown.stl
    echo "shade A2" > lab/case-1/order.txt
    ./main pack-all --copy-others lab store
    ./main verify store
    ./main unpack-all --copy-others store back
    diff -r lab back

The archive now holds store/case-1/crown.stl.trp and store/case-1/order.txt, with their originals' dates. Each command prints a report. This is the first:

    packed case-1/crown.stl
    copied case-1/order.txt
    2 done, 0 same, 0 failed, 0 ignored

You can repeat these commands as the folder grows. An output that's already right is kept, and reported as `same`. A file that fails doesn't stop the rest, and the reason goes to standard error.

To free the space, add `--remove`. Each original is then deleted once its output is on the disk, and has been read back and compared with it. Before you use it on real cases, read [How a file can be lost](#how-a-file-can-be-lost).

    ./main pack-all --copy-others --remove lab store

| Command | What it does, at any depth |
|-|-|
| `pack-all FROM TO` | It packs each file that ends in `.tri` or `.stl`, and adds `.trp` to the name. |
| `unpack-all FROM TO` | It restores each file that ends in `.tri.trp` or `.stl.trp`. |
| `verify FOLDER` | It decodes each file that ends in `.trp`, and writes nothing. |

| Option | What it does |
|-|-|
| `--copy-others` | It copies the files with other endings, unchanged. Without it, they're ignored. |
| `--force` | It replaces an output that's different or damaged. |
| `--remove` | In `pack-all`, it deletes each original that's safely archived. |
| `--as-is` | In `pack-all`, it packs incomplete crowns too. |

Endings match in any case. Links, pipes, devices and names that begin with a dot are always ignored, so they aren't archived. TO is made if it's missing, but its parent has to exist.

Every command exits with 0 if all went well, and with 1 if the only trouble was a packed file that's damaged or isn't tripack's. It exits with 2 for anything else, such as a wrong command line, an incomplete crown or a file that can't be read or written.

## How a file can be lost
**`--force` replaces what you archived before.** If a new crown or another file has taken an old one's name, its output replaces the old packed file or copy, even if that's all that's left. The report doesn't say that anything was replaced. On a disk that ignores case, `A.stl` and `a.stl` are one name. The one safeguard is that `pack-all` never replaces a file with a copy that ends in `.tri.trp` or `.stl.trp`.

**`verify` doesn't check copies,** unless they end in `.trp`, and then it takes them for packed files. So once an original is gone, nothing notices if its copy is damaged. A copy doesn't keep its original's owner, attributes or permission to execute, either.

**Don't use `--remove` on a folder that's still being filled.** An original stays, and is reported as failed, if it has changed since it was first read or is open for writing. But some writers are missed:
- Only Linux can tell that a file is open for writing, and only on a local disk, for your own files unless you're root. Even there, it misses a writer that closes the file and comes back to it.
- Where the system can't tell, an original stays if it's dated within ten minutes of now, before or after, so try again later. That misses a longer pause, and a writer that sets an old date or whose clock is further out.
- A half-written crown passes for complete if its writer reserves the full size first, or writes the header's count last. A copy is never refused as incomplete.
- Looking and deleting are separate steps. A change to either file in the instant between them is missed, and what was written to the original then is lost. For a change that keeps the size and the date, that instant starts at the comparison.

**`--remove` has to trust the disks.**
- Runs on one machine never delete a file that another relies on. But a run on another machine, or of an older version, doesn't see their locks. Two such runs in opposite directions can each delete the other's copy.
- A folder that's mounted twice may be taken for two. A file there then passes for its own copy, and the locks don't meet. Don't use `--remove` through both mounts.
- An output may be read back from memory. So a drive that lies about having saved it, or stores the wrong bytes, isn't noticed.

## Who can read an output
A private crown stays private. An output never gets a permission for its group or for others that its input lacks, and nor does a new folder or the hidden file that an output is first written to. An output that's `same` loses those permissions too. Otherwise a new output follows the umask, and a replaced one keeps its mode.

If an output is in another group than its input, it only gets what the input gives to everyone. tripack never changes an output's group to suit. So **a laboratory's crown of mode 660 comes back as 600** if new files get your own group, and your colleagues can't open it. To keep their access, give the archive's folders and those that you restore to the laboratory's group, and run `chmod g+s` on them. That works as far as the umask allows: with 002 the crown stays 660, and with 022 it becomes 640.

An output counts as being in another group if its input has an access list, or if its own list lets another group in. These are the limits on privacy:
- A crown that's only private because of its folder isn't protected if the matching folder in TO already exists.
- A list that shuts someone out of a file that everyone else may read isn't carried over.
- Only Linux's own access lists are seen, and not those of a Mac, NFS 4 or SMB.
- A pipe or a device as input restricts nothing, and a device as output keeps its mode.
- A disk that ignores modes, as FAT does, may let more people read or write an output. Then the output is refused. An extra permission to execute is let off there.

## Size and speed
These are made-up crowns of a million triangles (50 MB), on four cores. For comparison, `xz -9` makes the first 3.1 times smaller.

| Normals | Order | Times smaller | Pack | Unpack | Memory to pack | To unpack |
|-|-|-:|-:|-:|-:|-:|
| computed from the corners | along the surface | 14.7 | 32 ms | 31 ms | 16 MB | 10 MB |
| computed from the corners | shuffled | 8.4 | 75 ms | 45 ms | 66 MB | 30 MB |
| computed before the corners were rounded | along the surface | 8.1 | 45 ms | 33 ms | 20 MB | 13 MB |
| random bits | along the surface | 3.1 | 224 ms | 37 ms | 39 MB | 23 MB |

`pack-all` takes 0.6 s for a day's 60 crowns (895 MB), which bench/time_day.py says how to make. Copying a 5 GB file takes 4 to 6 s and 13 MB of memory, and copying 60,000 small ones takes 7 to 9 s.

Those crowns are all *scans*: files of at least 400 KB whose triangles come in strips, or are shuffled throughout. A scan is packed in version 2 of the format, a piece at a time. Any other file, and any pipe, is packed in version 1. That takes about ten times as long, and needs memory of three times the file's size or more. You don't have to choose, and `unpack` opens both.

Version 2's speed costs space. A day's crowns are 5% larger than in version 1, but a regular mesh can lose much more. With 100,000 triangles, a smooth grid with rounded heights took 86% more, and a flat one 5.5 times as much.

A huge shuffled file shrinks poorly. One of 8 million triangles shrinks 8 times, but one of 9 million only 2.6 times. From a pipe, that drop comes at about 2 million.

## What's proved, and what's only tested
It isn't proved that a whole crown comes back. That's checked each time that you pack one, and several of the steps are proved.

### Checked on every run
- `pack` unpacks its own result and compares it with the original, byte for byte, before it saves anything.
- `unpack` tests 32-bit checksums of the packed file and of all that it restored, before the output appears.
- Before a copy appears, its original is read again, and has to give the same 64-bit checksum, size and date.
- Before anything is written to an output file, its real mode is found to let nobody read or write whom the input shuts out of a file in that group.

### Proved about packing
tripack predicts each corner and each normal, and stores a correction to the prediction. These proofs stop at the corrections, and don't cover turning them into bits.
- Any normal, however meaningless, comes back from its correction, given the same prediction. Version 2 only leaves corrections out where each normal is its prediction. Restoring "the same as the normal before" there is only tested.
- So does any coordinate. Version 2 predicts only from earlier corners, if they're numbered as expected. The numbering is only tested.
- Two corners only count as one if all their bits match. That's proved for a whole block in version 1, and for each lookup in version 2.
- Each run of triangles gets the recipe for normals that needs the fewest correction bits, of all 143. Version 2 rules some out by bounds, and it's only tested that those hold.
- A packed file is at most 14 bytes larger than its original. Nothing else is proved about its size.

### Proved about your files
These proofs say what the program asks the system to do, and in what order. The short functions that open, look up and write a file are only tested. So are which path each output goes to, and what the system makes of a call.
- `pack` only saves bytes that have passed its check. In version 1, a second reading of the original must also have given the same bytes, unless it's a pipe or a device. A scan is compared in pieces, which only pass if they fill the file and none differed. Reading and recording them is only tested.
- Without `--as-is`, `pack` only saves a file that has a header and all the triangles in its count. No other file is called incomplete.
- No file is replaced without `--force`, or before a lookup has found that it isn't the input. A name that ends with a slash is never saved as a file. It's only tested that the lookup and the save take any other name to mean the same file.
- An output's hidden file never starts with a permission for group or others that the input was seen to lack, or takes one over from the file that it replaces. It only gets more than the input gives everyone once a file has been found to have the input's group. The same goes for a new folder. It's only tested that this file is a fair sample, that a folder's permissions are noted rightly, and that access lists are heeded.
- A scan that's restored in pieces only gets its name once it's been decoded without an error, and synced to the disk.
- If a file stays as it is, its copy is given exactly its bytes before it gets its name. If neither changes, comparing the two passes just if they have the same bytes. A copy is only read back with `--remove`.
- An original is only deleted with `--remove`, and with `--force` only after all the packing. By then, all of these have happened:
  - Its output has been synced and read again, and has passed a comparison with it. It's only tested that the right folders are synced too, and that a scan's comparison reads the original.
  - A copy has been found to lie in another folder.
  - Both names have been reserved against other runs, and the output has been found since. It's only tested that a reservation keeps those runs out until the deletion.
  - Since the comparison, the original has been found to have its earlier size, date and identity, and no writer. If the system couldn't tell, its date has been found not to be recent. It's only tested that this means ten minutes.
- Given what became of each input, a report's exit code is as described above. `verify` only reads.

It isn't proved that an output is still there when its original is deleted, or afterward. Another program or a later run can remove or replace it.

### Only tested
- `pack` passes its own check, even on meshes with holes, collapsed triangles or invalid numbers.
- Damaged and forged files are refused without a crash.
- A kill, a power cut or a failing disk leaves the old output or the new one. With `--remove`, it leaves each file as its original or its output, within the limits above.
- Two runs at once keep each file that they'd keep in turn, and repeating `pack-all` keeps each crown that it has archived.
- If FROM lies inside TO, no input is replaced, or relied on as another's output. No link below TO is followed.
- The commands on folders take the right files, keep their dates and report them rightly, with `same` only after a comparison.
- A file that changes while it's packed or copied is refused, unless its writer pauses for all that time.
- A `same` output is narrowed for its own group, and no output loses any other permission. A replaced one keeps its owner, group and attributes, and a refused run changes no mode.
- Files that earlier versions packed still open. This has only been tried on x86-64.
- Repeated corners are found, version 2's fast recipes give the same bits as the plain ones, and a few meaningless normals don't spoil the packing of the others.
- Crowns shrink many times over, and a million triangles reopen within a second. No real scan was at hand to try.

Disks that ignore modes or case have only been simulated, and for case, only in a few tests of rival names.

## More
[NOTES.md](NOTES.md) has the rules that must always hold, and the finer ones that this page leaves out. [AGENTS.md](AGENTS.md) has a map of the code.
