"""Writes a made-up crown, as an exporting program would. It shares no code with tripack.

usage: make_crown.py FILE [TRIANGLES [EXPORTER [ORDER]]]

EXPORTER says how the normals are computed: single, reciprocal, double, unrounded, zero or noise.
ORDER is rings, shuffled, or cubes for a crown that's meshed cube by cube through a grid.
"""
import functools
import itertools
import math
import random
import struct
import sys
from array import array


def single(*values):
    """Rounds to single precision. After one operation in double, that gives single's own result."""
    return array("f", values).tolist()


def double(*values):
    return values


def normal(a, b, c, rounded, by_reciprocal=False):
    ux, uy, uz, vx, vy, vz = rounded(
        b[0] - a[0], b[1] - a[1], b[2] - a[2], c[0] - a[0], c[1] - a[1], c[2] - a[2])
    p = rounded(uy * vz, uz * vy, uz * vx, ux * vz, ux * vy, uy * vx)
    x, y, z = rounded(p[0] - p[1], p[2] - p[3], p[4] - p[5])
    xx, yy, zz = rounded(x * x, y * y, z * z)
    length, = rounded(math.sqrt(rounded(rounded(xx + yy)[0] + zz)[0]))
    if length == 0:
        return 0, 0, 0
    if by_reciprocal:
        scale, = rounded(1 / length)
        return x * scale, y * scale, z * scale
    return x / length, y / length, z / length


LOWEST = 0.62 * math.pi


def molar(down, turn):
    """A molar about 10 mm wide, with four cusps, a hollow between them and a scanner's noise."""
    return (5 + 0.9 * math.cos(4 * turn) * math.sin(down) ** 2 * math.exp(-4 * (down - 0.7) ** 2)
            - 1.2 * math.exp(-6 * down * down) + random.gauss(0, 0.001))


def point(down, turn):
    radius = molar(down, turn)
    across = radius * math.sin(down)
    return 1.5 + across * math.cos(turn), -2 + 1.1 * across * math.sin(turn), 4 + radius * math.cos(down)


def crown(count):
    """Joins rings of unevenly spaced points, each ring with as many as its length calls for."""
    spacing = math.sqrt(4 * math.pi * (1 - math.cos(LOWEST)) / count)
    points, triangles, above = [point(0, 0)], [], [(0, 0)]
    for ring in range(1, round(LOWEST / spacing) + 1):
        size = round(math.tau * math.sin(ring * spacing) / spacing)
        below = []
        for step in range(size):
            turn = (step + random.uniform(0, 0.5)) / size * math.tau
            below.append((turn, len(points)))
            points.append(point((ring + random.uniform(-0.25, 0.25)) * spacing, turn))
        upper = above + [(above[0][0] + math.tau, above[0][1])] if ring > 1 else above
        lower = below + [(below[0][0] + math.tau, below[0][1])]
        i = j = 0
        while i + 1 < len(upper) or j + 1 < len(lower):
            if i + 1 == len(upper) or (j + 1 < len(lower) and lower[j + 1] < upper[i + 1]):
                triangles.append((upper[i][1], lower[j][1], lower[j + 1][1]))
                j += 1
            else:
                triangles.append((upper[i][1], lower[j][1], upper[i + 1][1]))
                i += 1
        above = below
    return points, triangles


CORNERS = list(itertools.product((0, 1), repeat=3))

# Each face's corners, counterclockwise from outside, as positions in CORNERS.
FACES = [(0, 1, 3, 2), (4, 6, 7, 5), (0, 4, 5, 1), (2, 3, 7, 6), (0, 2, 6, 4), (1, 5, 7, 3)]


@functools.cache
def cut_cube(is_inside):
    """Marching cubes' table. Returns triangles, as the edges of the cube that their corners are on."""
    following, triangles = {}, []
    for face in FACES:
        crossed = [(a, b) for a, b in zip(face, face[1:] + face[:1]) if is_inside[a] != is_inside[b]]
        for (a, b), after in zip(crossed, crossed[1:] + crossed[:1]):
            if is_inside[b]:
                following[min(a, b), max(a, b)] = min(after), max(after)
    while following:
        polygon = [min(following)]
        while (edge := following.pop(polygon[-1])) != polygon[0]:
            polygon.append(edge)
        triangles += [(polygon[0], *pair) for pair in zip(polygon[1:], polygon[2:])]
    return triangles


def crown_by_cubes(count):
    """Meshes the same molar by marching cubes, a layer of the grid at a time."""
    side = math.sqrt(680 / count)
    bottom = round(5 * math.cos(LOWEST) / side)

    @functools.cache
    def height(i, j, k):
        x, y, z = i * side, j * side / 1.1, k * side
        return math.hypot(x, y, z) - molar(math.atan2(math.hypot(x, y), z), math.atan2(y, x))

    def nodes_of(cube):
        return [(cube[0] + i, cube[1] + j, cube[2] + k) for i, j, k in CORNERS]

    # The cubes that the surface passes through are found by spreading out from one at the top.
    waiting = [(0, 0, next(k for k in itertools.count() if height(0, 0, k + 1) >= 0))]
    cubes = {}
    while waiting:
        cube = waiting.pop()
        if cube in cubes or cube[2] < bottom:
            continue
        is_inside = cubes[cube] = tuple(height(*node) < 0 for node in nodes_of(cube))
        for number, (a, b, c, d) in enumerate(FACES):
            if not is_inside[a] == is_inside[b] == is_inside[c] == is_inside[d]:
                neighbor = list(cube)
                neighbor[number // 2] += 1 if number % 2 else -1
                waiting.append(tuple(neighbor))

    points, triangles = [], []

    @functools.cache
    def vertex(start, end):
        along = height(*start) / (height(*start) - height(*end))
        points.append([shift + side * (a + along * (b - a)) for shift, a, b in zip((1.5, -2, 4), start, end)])
        return len(points) - 1

    for cube in sorted(cubes, key=lambda cube: cube[::-1]):
        nodes = nodes_of(cube)
        triangles += [[vertex(nodes[a], nodes[b]) for a, b in edges] for edges in cut_cube(cubes[cube])]
    return points, triangles


def main(path, count="200000", exporter="single", order="rings"):
    random.seed(1)
    exact, triangles = (crown_by_cubes if order == "cubes" else crown)(int(count))
    stored = [single(*p) for p in exact]
    if order == "shuffled":
        random.shuffle(triangles)
    normal_of = {
        "single": lambda t: normal(*(stored[v] for v in t), single),
        "reciprocal": lambda t: normal(*(stored[v] for v in t), single, by_reciprocal=True),
        "double": lambda t: normal(*(stored[v] for v in t), double),
        "unrounded": lambda t: normal(*(exact[v] for v in t), double),
        "zero": lambda t: (0, 0, 0),
    }
    corners = [struct.pack("<3f", *p) for p in stored]
    with open(path, "wb") as file:
        file.write(b"a made-up crown".ljust(80) + struct.pack("<I", len(triangles)))
        for t in triangles:
            if exporter == "noise":
                file.write(random.getrandbits(96).to_bytes(12, "little"))
            else:
                file.write(struct.pack("<3f", *normal_of[exporter](t)))
            file.write(corners[t[0]] + corners[t[1]] + corners[t[2]] + b"\0\0")


if __name__ == "__main__":
    main(*sys.argv[1:]) if len(sys.argv) > 1 else sys.exit(__doc__)
