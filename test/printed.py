"""Runs the built program and reads its SVG back, for the scripts beside this file."""
import os
import re
import subprocess
import xml.etree.ElementTree as xml
from typing import NamedTuple

SVG = "{http://www.w3.org/2000/svg}"
MICROBES = ["fork", "curl", "feather"]
INKS = {"rib": "#1d1c24", "fork": "#44702f", "curl": "#c9482a", "feather": "#24497a"}
PAPER, STRAW = "#f4ead2", "#e0a94e"
USUAL = [
    "F[+++X][---X]F[++F[++X]-FX][--F[--X]+FX]",
    "F[---X]F+[---X]F++[----X]<F++[----X]F+++<F+++<F+++<F+++<F",
    "F[++F][--F]F[++<FX][--<FX]<F[++<F][--<F]<FX",
]
FORK, CURL, FEATHER = USUAL

# Its twigs almost touch, so its ink runs together at every size, and it never finds room.
NO_ROOM = "F[F<[X+F]++]++++++++<F+++FFX"


class Stroke(NamedTuple):
    """One path of a leaf's veins, which is a whole sprig or a piece of rib."""
    title: str
    ink: str
    width: int
    twigs: tuple  # Each is a (root, tip) pair of points.

    @property
    def is_rib(self):
        return self.title == "rib"

    @property
    def cause(self):
        """Its microbe, or "rib"."""
        return self.title.split(",")[0]

    @property
    def degree_day(self):
        return 0 if self.is_rib else int(self.title.split()[-1])


class Leaf(NamedTuple):
    outline: list
    strokes: list

    @property
    def twigs(self):
        return [twig for stroke in self.strokes for twig in stroke.twigs]

    @property
    def rib(self):
        """The rib's pieces, from its narrow tip down."""
        return sorted((stroke for stroke in self.strokes if stroke.is_rib), key=lambda piece: piece.width)

    @property
    def sprigs(self):
        """Oldest first."""
        return sorted((stroke for stroke in self.strokes if not stroke.is_rib), key=lambda sprig: sprig.degree_day)


class Cabbage(NamedTuple):
    warmth: int
    leaves: list

    @property
    def strokes(self):
        return [stroke for leaf in self.leaves for stroke in leaf.strokes]

    @property
    def sprigs(self):
        return [sprig for leaf in self.leaves for sprig in leaf.sprigs]


def svg(seed, rules=(), more=()):
    """The print's bytes. `rules` is empty, or has a rule for each microbe. `more` has other options."""
    options = [f"--{microbe}={rule}" for microbe, rule in zip(MICROBES, rules)]
    command = [os.environ["PROGRAM"], f"--seed={seed}", *options, *more]
    return subprocess.run(command, check=True, capture_output=True).stdout


def run(seed, rules=(), more=()):
    """The print's root element."""
    return xml.fromstring(svg(seed, rules, more))


def points(text, number=int):
    numbers = [number(word) for word in text.split()]
    return list(zip(numbers[::2], numbers[1::2]))


def shape(path):
    """The corners of a mark on the sheet."""
    return points(path.get("d").strip("Mz"), float)


def read_stroke(path):
    twigs = tuple(tuple(points(part)) for part in path.get("d").split("M")[1:])
    title = path.find(SVG + "title").text
    return Stroke(title, path.get("stroke"), int(path.get("stroke-width")), twigs)


def read_leaf(group):
    outline = points(group.find(SVG + "polygon").get("points"))
    return Leaf(outline, [read_stroke(path) for path in group.iter(SVG + "path")])


def read_cabbage(group):
    leaves = [read_leaf(leaf) for leaf in group.iterfind("*[@class='leaf']")]
    return Cabbage(int(group.get("data-warmth")), leaves)


def read_place(group):
    """The x and y of a cabbage's foot on the sheet, and its scale. Its own y runs upward."""
    place = re.fullmatch(r"translate\((\S+) (\S+)\) scale\((\S+) -\3\)", group.get("transform"))
    return tuple(map(float, place.groups()))


def cabbages(sheet):
    return [read_cabbage(group) for group in sheet.iterfind(".//*[@class='cabbage']")]
