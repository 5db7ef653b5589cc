# tripack

A byte-exact compressor for files of loose triangles, such as a dental laboratory's crown models. It finds the corners that triangles share, predicts each new one by completing a parallelogram, and recomputes the normals the way the exporting program did.

    stet build                                  # writes tmp/main
    python3 test/make_crown.py tmp/crown.tri    # a made-up crown, if you have none
    tmp/main pack tmp/crown.tri tmp/crown.trp
    tmp/main info tmp/crown.trp                 # where the bytes went, and the normals' recipe
    tmp/main unpack tmp/crown.trp tmp/restored.tri
    cmp tmp/crown.tri tmp/restored.tri

An output that exists is only replaced with `--force`. The exit code is 1 if a packed file is refused, and 2 for a wrong command line or a file that can't be read or written, such as one that's incomplete or changes while it's packed.

A private crown stays private. The output, and the hidden file that it's first written to, loses each permission for its group and for others that the input file lacks. Otherwise a new output follows the umask, and a replaced one keeps its mode. A pipe or a device as input restricts nothing, and a device as output keeps its mode. An output is refused if its disk would give it such a permission to read or write anyway, as FAT may. An extra permission to execute is let off there.

If an output's group differs from its input's, or the input has an access list, the input counts as giving group and others only what its mode gives both. So 640 counts as 600, 664 as 644, and 644 stays. It's the same if the output's own access list lets another group in. That goes for every command, and for new folders and `same` outputs too. No output's group is changed to suit. These are the limits:
- A list that shuts someone out of a file that everyone else may read isn't carried over. Nor is the privacy of a folder whose counterpart already exists.
- Only Linux's own access lists are seen, and not those of a Mac, or of NFS 4 or SMB.

## Whole folders
    tmp/main pack-all --remove lab store    # lab/a/b.stl becomes store/a/b.stl.trp
    tmp/main verify store
    tmp/main unpack-all store lab

| Command | Takes each file, at any depth, that ends in | Options |
|-|-|-|
| `pack-all FROM TO` | `.tri` or `.stl` | `--force`, `--as-is`, `--remove`, `--copy-others` |
| `unpack-all FROM TO` | `.tri.trp` or `.stl.trp` | `--force`, `--copy-others` |
| `verify FOLDER`, which decodes it and writes nothing | `.trp` | |

Endings match in any case. Other files, links, pipes, devices and names that begin with a dot are ignored. Only what's there at the start counts, so TO may be FROM, or inside it. But neither may be named through a link that lies inside the other and leads out of it. Name the real folder then.

The rules of `pack` and `unpack` apply to each file, and one that fails doesn't stop the rest. Each output gets its input's modification time. TO's parent has to exist. A new folder follows the umask, and loses the permissions for group and others that its counterpart lacks. A link below TO is never followed or replaced. An output that already holds the same crown is kept, even with `--force`, and only loses the permissions that its input lacks. Any other is only replaced with `--force`.

The report has a line for each input, in the byte order of the paths, with `packed`, `unpacked`, `copied`, `ok`, `same`, `removed` or `failed`. An unreadable subfolder gets one `failed`. A backslash, a control character or an invalid byte is shown as `\xNN`. The last line is like `2 done, 0 same, 1 failed, 3 ignored`, and the reasons go to standard error. The exit code is 0 if nothing failed, 1 if only packed inputs were refused, and otherwise 2. It's 2 with no report if FROM can't be read, or TO can't be a folder.

Each file gets one core, unless it's the only one, so four cores hold up to five files in memory at once. There, 80 cube-meshed crowns of 10 MB are packed in 3.6 s, or 4.9 s with `--remove`, and the day's 60 scans below in 0.6 s. The time grows in step with the number of files, whatever their names. But files whose paths differ only in case take turns on one core.

### A case's other files
With `--copy-others`, each plain file that has another ending is an input too, and is copied unchanged to the same path below TO. Links, pipes, devices and names that begin with a dot are still ignored, and so are the other files in TO if it's a subfolder of FROM.

A copy's date, permissions and new folders follow the rules above. An output that has the same bytes is `same`, and any other is only replaced with `--force`. But in `pack-all`, a copy that ends in `.tri.trp` or `.stl.trp` never replaces a file, since that may be all that's left of a crown. A file is never refused as incomplete, but it is if it changes while it's copied. An incomplete crown or a damaged packed file still fails, and isn't copied instead. `--remove` deletes a copied or `same` file as it does a crown.

If TO is FROM, each other file is `same`, and with `--remove` it stays and fails, since it's its own copy. If FROM lies inside TO, one input's output may be another input. That file is never replaced, and with `--remove` an input that's the same as it stays and fails.

Files are copied in pieces. One of 5 GB takes 4 to 6 s and 13 MB of memory, and 60,000 small ones take 7 to 9 s.

### What `--remove` can notice
Before an original is deleted, its packed file and the folders on the way to it are synced. The packed file is then read again, unpacked and compared with the original. A copy is synced and compared likewise. The original stays, and fails, if they differ, if it's been replaced or its size or time has changed since it was first read, or if it's open for writing. These are the limits:
- Only Linux can tell that a file is open for writing, and only on a local disk, for your own files unless you're root. Where it can't tell, an original stays and fails if its modification time is within ten minutes of now, before or after. Its output is kept, so try again later. A longer pause is missed, and so is a writer that sets an old time, or whose clock is further out. Where it can tell, a writer that closes the file and comes back to it is missed.
- Looking and deleting are separate steps. A change to either file in the instant between them is missed, and what was written to the original then is lost. For a change that keeps the size and the time, that instant starts at the comparison. Don't use `--remove` on a folder that's still being filled.
- Runs on one machine never delete a file while another relies on it, even if they go in opposite directions. The input fails instead. They tell each other by locks on the folders, which a run on another machine, or of an older version, doesn't see. Such runs in opposite directions can each delete the other's copy.
- A folder that's mounted twice is taken for two, if the system gives its files different identities. A file there then passes for its own copy, and the locks don't meet. Don't use `--remove` through both mounts.
- The packed file or the copy may be read back from memory, so a drive that lies about a sync, or stores the wrong bytes, isn't noticed.
- A later run with `--force` replaces a packed file whose original is gone, if another crown has taken its name. On a disk that ignores case, `A.stl` and `a.stl` are one name.

## The files that it packs
An 84-byte header is followed by 50 bytes for each triangle: a normal and three corners, each as three little-endian 32-bit floats, and then a 2-byte tag. Binary STL has the same layout. Any other file is restored exactly too, but may not shrink.

`pack` refuses an incomplete file or pipe, such as a copy that's still arriving, unless you give it `--as-is`. That's one with fewer than 84 bytes, or with fewer whole triangles than the count in bytes 80 to 83. A number there above 100,000,000, as a text file has, is no count, and extra triangles or stray bytes are fine. This misses a writer that reserves the full size first, or writes the count last.

These are made-up crowns of a million triangles (50 MB), on four cores. `xz -9` makes the first 3.1 times smaller.

| Normals | Order | Times smaller | Pack | Unpack | Memory to pack | To unpack |
|-|-|-:|-:|-:|-:|-:|
| computed from the corners | along the surface | 14.7 | 32 ms | 31 ms | 16 MB | 10 MB |
| computed from the corners | shuffled | 8.4 | 75 ms | 45 ms | 66 MB | 30 MB |
| computed before the corners were rounded | along the surface | 8.1 | 45 ms | 33 ms | 20 MB | 13 MB |
| random bits | along the surface | 3.1 | 224 ms | 37 ms | 39 MB | 23 MB |

A laboratory's day of 60 crowns and 895 MB is packed in 1.0 s, and unpacked in 0.8 s. bench/time_day.py says how to make and time one.

Those are all scans: files of at least 400 KB whose triangles either come in strips or are shuffled throughout. A scan is packed in version 2 of the format. It's read and written in pieces, except that it's restored in memory if the output is a device or /dev/stdout. Any other file, such as a crown that's meshed cube by cube, and any pipe, is packed in version 1, which takes about ten times as long and holds the file in memory: three times its size or more to pack, and about twice to unpack.

Version 2's speed costs some space. A day's crowns are 5% larger than in version 1, a mesh on a regular grid up to 25%, and a flat one three times as large. A program from before version 2 refuses its files.

A huge shuffled file shrinks poorly. Above about 8 million triangles, or 2 million from a pipe, it's cut into blocks that share few corners. With 8 million it shrinks 8 times, and with 9 million, 2.6 times.

## How it works
| In src/ | Job |
|-|-|
| main | The command line |
| crowns, copies, drafts, places | Read and write one file |
| folders, listing, destinations, report | Work through a folder, on all cores |
| links | Refuses a folder that's named through a link out of the other |
| comparing, removal | Tell whether an output is the same crown or has the same bytes, and delete an original |
| marks | Keeps one run from deleting what another relies on |
| permissions | Keeps an output as private as its input |
| archive | Wraps either version in checksums |
| recipes | The 143 recipes for normals |
| **Version 1** | |
| layout, blocks | The format, from the outside in |
| mesh | Hashes corners to find repeats, and pairs shared edges |
| surface, topology | Grow the surface in a spiral, whatever order the file has |
| geometry | Predicts each new corner across a shared edge |
| order | Puts the triangles back in order, each with its own first corner |
| normals | Chooses a recipe, and keeps the last-bit differences |
| range_coder, models | Turn all those choices into bits |
| **Version 2, in v2/** | |
| scans, blocks, crew | The format, from the outside in, and a block for each core |
| checking | Restores a packed scan, and compares it with the original |
| vertices | Hashes corners to find repeats, a run of 4,096 triangles at a time |
| shapes, patterns | Say which vertices the triangles of a strip use |
| parallelograms, positions | Predict each new corner across a shared edge |
| dealing, cells, spirals, shuffles | Deal a shuffled file into cells of space, put each in strips, and keep the way back |
| normals, batches, rivals, bounds | Work out recipes in vectors, and rule out whole families of them |
| tags | Keeps the tags, which may be colors |
| rice, symbols, bits | Turn all those choices into bits |

## What's proved, checked and tested
**Proved**, of the packed file
- Any normal, however meaningless, comes back from its corrections under every recipe, given the same prediction. Version 2 only leaves a run's corrections out if each normal is its prediction. Its loop that restores "the same as the normal before" is only tested.
- Any coordinate comes back from its correction. In version 2, a group of 32 vertices is placed exactly, given its corrections, its parallelograms and the earlier vertices. A parallelogram only uses earlier vertices, if they're numbered as expected. The numbering is only tested.
- Those proofs stop at the corrections. Turning them into bits and back, and putting the whole file together, is checked on every run.
- Two corners only count as one if all their bits match. In version 1 that's proved for a whole block, and in version 2 for each lookup, which also leaves the earlier corners alone.
- Each run of triangles gets the recipe that needs the fewest correction bits, of all 143. Version 2 rules some out untried, by the bounds in src/v2/bounds.stet. That those hold is only tested: on odd shapes, 300,000 ordinary triangles, and the worst ones known.
- A packed file is at most 14 bytes larger than its original. Nothing else is proved about its size: a recipe's correction bits are a count for choosing it, and not the bits that are written.

**Proved**, of your files

These proofs say what the program asks for, and in what order. The short functions that carry it out are only tested: those that write a piece to a hidden file, and those that look up or open a file below FROM or TO. So are which path each output goes to, and what the system makes of a call.
- `pack` only saves bytes that have passed the check below. In version 1, it also waits until a second reading of the original has given the same bytes, unless that's a pipe or a device.
- Without `--as-is`, `pack` only saves a file that has a header and all the triangles in its count. The test for that refuses no other file.
- No file is replaced without `--force`, or before a lookup has found that it isn't the input. A name that ends with a slash is never saved as a file. That the lookup and the save take any other name to mean the same file is only tested, on 288 spellings.
- An output's hidden file is never created with a permission for group or others that the input was seen to lack. Nor does it take one over from the file that it replaces. It's only created with a permission that the input doesn't give everyone once a file has been found to have the input's group. That this file is a fair sample of the output is only tested, and so are access lists.
- The same goes for a new folder, and what its counterpart was noted to lack. The noting is only tested.
- A scan that's restored in pieces only gets its name once it's been decoded without an error, and synced.
- If a file stays as it is while it's copied, all its bytes and no others are written, each in its place, before the copy gets its name. A copy is only read back with `--remove`.
- The comparison of a file with its copy passes just if they have the same bytes, if neither changes meanwhile. That the report only says `same` after a comparison has passed is only tested, for crowns too.
- An original is only deleted with `--remove`, and with `--force` only after all the packing. By then:
  - Its packed file or its copy has been synced, read again and passed a comparison with it. That the right folders are synced too, and that a scan's comparison reads the original, is only tested.
  - A copy has been found to lie in another folder.
  - Both names have been reserved against other runs, and the output has been found since. That a reservation keeps those runs out, and lasts until the deletion, is only tested.
  - Since the comparison, the original has been found to have its earlier size, time and identity, and no writer. If the system couldn't tell, its time has been found not to be recent. That this means ten minutes is only tested.
- It isn't proved that the packed file or the copy is still there when its original is deleted, or afterward. Another program can remove or replace it, and so can a later run, as "What `--remove` can notice" says.
- Given what became of each input, a report's exit code is 0 just if none failed, and 2 just if one failed other than as a refused packed file. `verify` only reads.

**Checked on every run**
- `pack` unpacks its own result and compares it with the original, byte for byte, before it saves anything. A scan is opened and restored by the calls that `unpack-all` makes, checksums and all, and compared with a second reading of the original. It's proved that the recorded pieces only pass if they fill the file and none differed. Reading and recording them is only tested.
- `unpack` tests a 32-bit checksum of the packed file, and others of all that it restored, before the output appears.
- Before a copy appears, its original is read again, and has to give the same 64-bit checksum, size and time.
- Before anything is written to an output file, its real mode is found to have no permission to read or write that the input withholds from a file of its group.

**Only tested**
- That `pack` passes its own check, including on files with holes, repeated and collapsed triangles, NaNs and stray bytes.
- Repeated corners are found, and version 2's vector recipes give the same bits as the plain ones.
- Damaged and forged files are refused without a crash.
- A kill, a power cut or a failing disk leaves the old output or the new one. With `--remove`, it leaves each crown as its original or as its packed file, and so do two runs at once. Each other file is likewise left as its original or its copy, within the limits above.
- That two runs at once keep each file that they'd keep in turn, whichever went first.
- That repeating `pack-all` keeps each crown that it has archived.
- That no input is replaced, or relied on as another's output, if FROM lies inside TO.
- Which files a folder's command takes, with and without `--copy-others`, what its report says, the outputs' dates, and that no link below TO is followed.
- Disks that ignore modes have only been simulated, and of those that ignore case, only the taking of turns is tested.
- A `same` output is narrowed for its own group. An output loses no other permission, and a replaced one keeps its owner, group and attributes. A refused run leaves every mode as it was.
- A file that changes while it's packed or copied is refused. But if its writer pauses for as long as the packing takes, only the header's count can show that it isn't finished.
- Files that version 1 and version 2 packed still open, including ones with several blocks and with full ones. This has only been tried on x86-64.
- A few meaningless normals don't spoil the packing of the others.
- The ratios, and that a million triangles reopen within a second, in both versions. No real scan was at hand to try.
