"""Builds Linux's access lists, as the bytes of a file's attribute. It shares no code with tripack."""
import struct

ACCESS, DEFAULT = "system.posix_acl_access", "system.posix_acl_default"
OWNER, NAMED_USER, OWN_GROUP, NAMED_GROUP, MASK, OTHERS = 1, 2, 4, 8, 0x10, 0x20


def access_list(named, owner=7, group=7, mask=7, others=7):
    """`named` is the one entry that a mode can't express: its tag, its permissions and an id."""
    entries = sorted([(OWNER, owner, -1), (OWN_GROUP, group, -1), (MASK, mask, -1), (OTHERS, others, -1), named])
    return struct.pack("<I", 2) + b"".join(struct.pack("<HHi", *entry) for entry in entries)
