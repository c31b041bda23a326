"""Writes the reference values beside this file. They come from mpmath, and not from the package."""

from functools import cache
from hashlib import sha256
from pathlib import Path

from mpmath import ellipe, ellipk, ellippi, ldexp, log, mp, mpf, nstr, pi, quad, sqrt

DIGITS = 1000
mp.dps = 2500


def digits_of(x):
    text = nstr(x, DIGITS, strip_zeros=False, min_fixed=1, max_fixed=0, show_zero_exponent=True)
    return text.replace("e+", "e")


def write(name, rows):
    lines = [f"{label} {digits_of(value)}\n" for label, value in rows]
    (Path(__file__).parent / name).write_text("".join(lines))


def functions():
    """Each label is a function's name, and a, b and c for the argument a + b * 2^c."""
    yield "pi 0 0 0", +pi
    for a, b, c in [(2, 0, 0), (10, 0, 0), (0, 3, -5000), (1, 1, -2000), (1, -11, -4000)]:
        yield f"ln {a} {b} {c}", log(a + ldexp(mpf(b), c))
    for a, b, c in [(0, 1, -1), (0, 5, -1500), (1, -1, -3000), (-3, 0, 0), (0, -7, 200)]:
        yield f"elliptic_k {a} {b} {c}", ellipk(a + ldexp(mpf(b), c))
        yield f"elliptic_e {a} {b} {c}", ellipe(a + ldexp(mpf(b), c))


def third_kind():
    """Each label is a, b and c for n, and then for m."""
    half, near_one, far_below, tiny = (0, 1, -1), (1, -1, -300), (0, -7, 200), (0, 5, -150)
    for n in [half, near_one, far_below, tiny]:
        for m in [(0, 1, -2), (1, -3, -500), (0, -5, 100)]:
            values = [a + ldexp(mpf(b), c) for a, b, c in [n, m]]
            yield " ".join(map(str, n + m)), ellippi(*values)


def maxwell(a, b, z):
    """The mutual inductance of two loops, in the textbook form."""
    m = 4 * a * b / ((a + b) ** 2 + z**2)
    k = sqrt(m)
    return 4 * pi / 10**7 * sqrt(a * b) * ((2 / k - k) * ellipk(m) - 2 / k * ellipe(m))


def loop_pairs():
    """Each label is the two radii and the distance."""
    for label in [
        "0.25 0.2 0.1",
        "0.25 0.25 0.01",
        "0.1 0.3 0",
        "1 1 1e-300",
        "1 1.000000000000000000000000000001 0",
        "0.001 0.002 1e100",
        "1e-200 7 0.5",
    ]:
        yield label, maxwell(*map(mpf, label.split()))


def self_inductance(loops, wire, offset):
    """Adds up every ordered pair of loops, each a radius, a position and a number of turns."""
    total = 0
    for i, (a, y, m) in enumerate(loops):
        for j, (b, z, n) in enumerate(loops):
            ring = 4 * pi / 10**7 * a * (log(8 * a / wire) - offset)
            total += m * n * (ring if i == j else maxwell(a, b, y - z))
    return total


def coils():
    mm = mpf(1) / 1000
    yield "ring", self_inductance([(100 * mm, 0, 1)], mm, mpf(7) / 4)
    two_layers = [((20 + layer) * mm, turn * mm, 1) for layer in range(2) for turn in range(4)]
    yield "two_layers", self_inductance(two_layers, mm / 2, mpf(7) / 4)
    opposed = [(150 * mm, 0, 130), (150 * mm, 50 * mm / 3, -120)]
    yield "opposed", self_inductance(opposed, 5 * mm, 2)


def along_axis(a, b, z, weight):
    """Integrates Maxwell's formula numerically, over the distances from 0 to z."""

    def integrand(t):
        with mp.workdps(300):
            return weight(t) * maxwell(a, b, t)

    with mp.workdps(60):
        return quad(integrand, [0] + [z / 4**n for n in range(12, -1, -1)])


def integrals():
    """Each line is two radii, a distance, and the linkage integrated once and twice from 0."""
    for label in ["5 2 7", "5 5 10", "5 5 1", "1000 1001 300", "1 300 40", "3 4 90000", "7 9 1"]:
        a, b, z = map(mpf, label.split())
        values = [along_axis(a, b, z, weight) for weight in [lambda t: 1, lambda t: z - t]]
        yield " ".join([label] + [nstr(value * 10**7 / (2 * pi**2), 50) for value in values]) + "\n"


def lorenz(a, length):
    """The self-inductance of a sheet of one turn, in the textbook form."""
    m = 4 * a**2 / (4 * a**2 + length**2)
    bracket = ((2 * m - 1) * ellipe(m) + (1 - m) * ellipk(m)) / sqrt(m) ** 3 - 1
    return 4 * pi / 10**7 * 8 * a**3 / (3 * length**2) * bracket


def integrated(a, b, z):
    """Maxwell's formula, integrated once and twice along z, in terms of Legendre's integrals."""
    far, near = (a + b) ** 2 + z**2, (a - b) ** 2 + z**2
    m = 4 * a * b / far
    k, e = ellipk(m) if near else 0, ellipe(m)
    third = ellippi(4 * a * b / (a + b) ** 2, m) if a != b else 0
    once = z * (far * (k - e) + (a - b) ** 2 * (k - third))
    twice = z * once + far * ((far + near) * e - 2 * near * k) / 3
    return [2 * pi / 10**7 * value / sqrt(far) for value in [once, twice]]


def sheets():
    """Each label is the radius and two ends of two sheets. If the second's are equal, it's a loop."""
    for length in ["2", "1e-30", "1e30"]:
        yield f"1 0 {length} 1 0 {length}", lorenz(mpf(1), mpf(length))
    for label in [
        "0.05 0 0.1 0.02 0.03 0.15",
        "1 0 2 1 3 1.5",
        "1 0 2 1.000000000000000000000000000001 0 2",
        "1 0 2 3 1e40 2e40",
        "1e-50 0 2 3 1 1.000000000001",
        "0.05 0 0.1 0.02 0.03 0.03",
        "1 0 2 1 2 2",
        "1 0 2 1.000000000000000000000000000001 1e-30 1e-30",
        "1 2 0 3 -1e40 -1e40",
    ]:
        a, p, q, b, r, s = map(mpf, label.split())
        if r == s:
            yield label, (integrated(a, b, q - r)[0] - integrated(a, b, p - r)[0]) / (q - p)
        else:
            corners = [(1, q - r), (1, p - s), (-1, p - r), (-1, q - s)]
            yield label, sum(sign * integrated(a, b, z)[1] for sign, z in corners) / (q - p) / (s - r)


def shorted():
    """Each label is the radii of a first and a shorted part, and a length. Both are sheets from 0 to
    that length, or else loops that are that far apart, in wires of radius 0.001 and 0.002."""
    for label in ["0.05 0.06 0.1", "1 1.000000000000000000000000000001 2", "3 1e-20 1e-9"]:
        a, b, z = map(mpf, label.split())
        mutual = 2 * (integrated(a, b, z)[1] - integrated(a, b, 0)[1]) / z**2
        yield f"sheets {label}", lorenz(a, z) - mutual**2 / lorenz(b, z)
    for label in ["0.25 0.2 0.1", "1 1 0.003", "1 2 1e50"]:
        a, b, z = map(mpf, label.split())
        first = self_inductance([(a, 0, 1)], mpf("0.001"), mpf(7) / 4)
        second = self_inductance([(b, 0, 1)], mpf("0.002"), mpf(7) / 4)
        yield f"loops {label}", first - maxwell(a, b, z) ** 2 / second


@cache
def maxwell_mm(a, b, z):
    return maxwell(mpf(a), mpf(b), mpf(z)) / 1000


def solenoid(radius, layers, turns):
    total = 0
    for a in range(radius, radius + layers):
        total += turns * self_inductance([(mpf(a) / 1000, 0, 1)], mpf("0.0004"), mpf(7) / 4)
        for b in range(radius, radius + layers):
            for z in range(1 - turns, turns):
                if (a, z) != (b, 0):
                    total += (turns - abs(z)) * maxwell_mm(min(a, b), max(a, b), abs(z))
    return total


def demo_table():
    """The rows of demo/samples.stet. These take about a minute."""
    for radius in range(20, 201, 20):
        for z in [2**n for n in range(20)]:
            yield f"loops radius={radius} distance={z}", maxwell_mm(100, radius, z)
    for radius in [10, 25, 50, 100]:
        for layers in range(1, 5):
            for turns in [10, 25, 50, 100, 200]:
                name = f"solenoid radius={radius} layers={layers} turns={turns}"
                yield name, solenoid(radius, layers, turns)
    for start in range(0, 200, 10):
        pairs = [(side, z - 130 * side) for side in [1, -1] for z in range(start, start + 10)]
        yield f"pickup start={start}", sum(100 * side * maxwell_mm(150, 5, z) for side, z in pairs)


write("functions.txt", functions())
write("third_kind.txt", third_kind())
write("coils.txt", coils())
write("loop_pairs.txt", loop_pairs())
write("sheets.txt", sheets())
write("shorted.txt", shorted())
(Path(__file__).parent / "integrals.txt").write_text("".join(integrals()))

mp.dps = DIGITS + 100
table = "".join(f"{name}\t{digits_of(value)}\n" for name, value in demo_table())
(Path(__file__).parent / "table.sha256").write_text(sha256(table.encode()).hexdigest() + "\n")
