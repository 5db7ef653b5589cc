# tripack

A byte-exact compressor for files of loose triangles, such as a dental laboratory's crown models. It finds the corners that triangles share, predicts each new one by completing a parallelogram, and recomputes the normals the way the exporting program did.

    stet build                                  # writes tmp/main
    python3 test/make_crown.py tmp/crown.tri    # a made-up crown, if you have none
    tmp/main pack tmp/crown.tri tmp/crown.trp
    tmp/main info tmp/crown.trp                 # where the bytes went, and the normals' recipe
    tmp/main unpack tmp/crown.trp tmp/restored.tri
    cmp tmp/crown.tri tmp/restored.tri

An output that exists is only replaced with `--force`. The exit code is 1 if a packed file is refused, and 2 for a wrong command line or a file that can't be read or written.

## The files that it packs
An 84-byte header is followed by 50 bytes for each triangle: a normal and three corners, each as three little-endian 32-bit floats, and then a 2-byte tag. Binary STL has the same layout. Any other file is restored exactly too, but may not shrink.

These are made-up crowns of a million triangles (50 MB), on four cores. `xz -9` makes the first 3.1 times smaller.

| Normals | Order | Times smaller | Pack | Unpack |
|-|-|-:|-:|-:|
| computed from the corners | along the surface | 15.8 | 0.28 s | 0.12 s |
| computed from the corners | shuffled | 8.7 | 0.75 s | 0.20 s |
| computed before the corners were rounded | along the surface | 8.5 | 0.41 s | 0.14 s |
| random bits | along the surface | 3.3 | 0.71 s | 0.15 s |

A file is held in memory. Packing takes about three times its size, and unpacking under twice.

## How it works
| In src/ | Job |
|-|-|
| mesh | Hashes corners to find repeats, and pairs shared edges |
| surface, topology | Grow the surface in a spiral, whatever order the file has |
| geometry | Predicts each new corner across a shared edge |
| order | Puts the triangles back in order, each with its own first corner |
| recipes, normals | Choose among 143 recipes for normals, and keep the last-bit differences |
| archive, layout, blocks | The packed format, from the outside in |
| range_coder, models | Turn all those choices into bits |

## What's proved, checked and tested
**Proved**
- Any normal, however meaningless, comes back from its corrections under every recipe, given the same prediction. So does any coordinate.
- The search for a recipe ends on one with the lowest total cost, though it gives up early on most. That the cost it's given is the number of correction bits is only tested.
- A packed file is at most 14 bytes larger than its original.
- Packing and unpacking never call for a file to be replaced without `--force`, or before finding that it isn't the input.

**Checked on every run**
- `pack` unpacks its own result and compares it with the original, byte for byte, before it saves anything.
- `unpack` tests a 32-bit checksum of the packed file, and another of what it restored, before it saves anything.

**Only tested**
- The round trip of whole files, including ones with holes, repeated and collapsed triangles, NaNs and stray bytes.
- Corners are shared exactly when their bits match.
- Damaged and forged files are refused without a crash.
- A kill, a power cut or a failing disk leaves the old output or the new one.
- A file that version 1 packed still opens. This has only been tried on x86-64.
- The ratios, and that a million triangles reopen within a second. No real scan was at hand to try.
