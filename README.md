# tripack

Packs files of loose triangles, and restores them byte for byte.

    tripack pack crown.tri crown.trp
    tripack unpack crown.trp restored.tri
