# Shapes for the scripts. A boundary is a list of (x, y) corners.
import random
from fractions import Fraction


def rectangle(west, south, east, north):
    return [(west, south), (east, south), (east, north), (west, north)]


def most_triangles():
    """A parent and 3,332 lots that tile it, of 9,996 corners in all."""
    cells = [(x, y) for x in range(10, 59) for y in range(34)]
    lots = [[(x, y), (x + 1, y + 1), third] for x, y in cells for third in [(x + 1, y), (x, y + 1)]]
    return rectangle(10, 0, 59, 34), lots


def ring(corners):
    return [{"x": str(x), "y": str(y)} for x, y in corners]


def area(corners):
    edges = zip(corners, corners[1:] + corners[:1])
    return abs(sum(Fraction(x1 * y2 - x2 * y1) for (x1, y1), (x2, y2) in edges)) / 2


def near(value):
    """A fraction close to a value between -1 and 1, with a denominator of its own of 40 digits."""
    denominator = random.randrange(10**39, 10**40)
    return Fraction(round(value * denominator), denominator)


def wavy(y):
    """A line from west to east, whose coordinates share no denominator."""
    return [(near(i / 501), near(y + random.random() / 100)) for i in range(500)]


def band(south, north):
    return south + north[::-1]


def wavy_bands():
    """A parent and ten lots that tile it, each of 1,000 corners. They are slow to check."""
    lines = [wavy(n / 11) for n in range(11)]
    for line in lines:
        line[0], line[-1] = (0, line[0][1]), (1, line[-1][1])
    return band(lines[0], lines[10]), [band(lines[n], lines[n + 1]) for n in range(10)]
