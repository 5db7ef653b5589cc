# tripack

A byte-exact compressor for files of loose triangles, such as a dental laboratory's crown models. It finds the corners that triangles share, predicts each new one by completing a parallelogram, and recomputes the normals the way the exporting program did.

    stet build                                  # writes tmp/main
    python3 test/make_crown.py tmp/crown.tri    # a made-up crown, if you have none
    tmp/main pack tmp/crown.tri tmp/crown.trp
    tmp/main info tmp/crown.trp                 # where the bytes went, and the normals' recipe
    tmp/main unpack tmp/crown.trp tmp/restored.tri
    cmp tmp/crown.tri tmp/restored.tri

An output that exists is only replaced with `--force`. The exit code is 1 if a packed file is refused, and 2 for a wrong command line or a file that can't be read or written.

## The files that it packs
An 84-byte header is followed by 50 bytes for each triangle: a normal and three corners, each as three little-endian 32-bit floats, and then a 2-byte tag. Binary STL has the same layout. Any other file is restored exactly too, but may not shrink.

These are made-up crowns of a million triangles (50 MB), on four cores. `xz -9` makes the first 3.1 times smaller.

| Normals | Order | Times smaller | Pack | Unpack | Memory to pack | To unpack |
|-|-|-:|-:|-:|-:|-:|
| computed from the corners | along the surface | 14.7 | 32 ms | 31 ms | 16 MB | 10 MB |
| computed from the corners | shuffled | 8.4 | 75 ms | 45 ms | 66 MB | 30 MB |
| computed before the corners were rounded | along the surface | 8.1 | 45 ms | 33 ms | 20 MB | 13 MB |
| random bits | along the surface | 3.1 | 224 ms | 37 ms | 39 MB | 23 MB |

A laboratory's day of 60 crowns and 895 MB is packed in 1.0 s, and unpacked in 0.8 s. bench/time_day.py says how to make and time one.

Those are all scans: files of at least 400 KB whose triangles either come in strips or are shuffled throughout. A scan is read and written in pieces, in version 2 of the format. Any other file, and a pipe, is packed in version 1, which takes about ten times as long and holds the file in memory: three times its size or more to pack, and about twice to unpack.

## How it works
| In src/ | Job |
|-|-|
| main, drafts | Read and write the files |
| archive | Wraps either version in checksums |
| recipes | The 143 recipes for normals |
| **Version 1** | |
| layout, blocks | The format, from the outside in |
| mesh | Hashes corners to find repeats, and pairs shared edges |
| surface, topology | Grow the surface in a spiral, whatever order the file has |
| geometry | Predicts each new corner across a shared edge |
| order | Puts the triangles back in order, each with its own first corner |
| normals | Chooses a recipe, and keeps the last-bit differences |
| range_coder, models | Turn all those choices into bits |
| **Version 2, in v2/** | |
| scans, blocks, crew | The format, from the outside in, and a block for each core |
| vertices | Hashes corners to find repeats, a run of 4,096 triangles at a time |
| shapes, patterns | Say which vertices the triangles of a strip use |
| parallelograms, positions | Predict each new corner across a shared edge |
| dealing, cells, spirals, shuffles | Deal a shuffled file into cells of space, put each in strips, and keep the way back |
| normals, batches, bounds | Work out recipes in vectors, and rule out whole families of them |
| tags | Keeps the tags, which may be colors |
| rice, symbols, bits | Turn all those choices into bits |

## What's proved, checked and tested
**Proved**
- In version 1, any normal, however meaningless, comes back from its corrections under every recipe, given the same prediction. So does any coordinate. That version 2's vector code does the same is only tested.
- The search for a recipe ends on one with the lowest total cost among those that it's given, though it gives up early on most. That the cost is the number of correction bits is only tested. So is that the recipes which version 2 rules out beforehand couldn't have won.
- A packed file is at most 14 bytes larger than its original.
- Packing and unpacking never call for a file to be replaced without `--force`, or before finding that it isn't the input.
- A scan is restored into a hidden file, which is only given its name after the decoder has finished without an error and a sync has succeeded.

**Checked on every run**
- `pack` unpacks its own result and compares it with the original, byte for byte, before it saves anything. For a scan in strips, it does so as each run is coded, and then checks that the packed file holds those runs.
- `unpack` tests a 32-bit checksum of the packed file, and others of all that it restored, before the output appears.

**Only tested**
- The round trip of whole files, including ones with holes, repeated and collapsed triangles, NaNs and stray bytes.
- Corners are shared only when their bits match.
- Damaged and forged files are refused without a crash.
- A kill, a power cut or a failing disk leaves the old output or the new one.
- Files that version 1 and version 2 packed still open. This has only been tried on x86-64.
- The ratios, and that a million triangles reopen within a second. No real scan was at hand to try.
