"""Flattens an SVG file into the shapes that a reader sees, each at its place on the page. How the
file groups and orders them is lost, so a test can only match them up by where they are."""
import re
import xml.etree.ElementTree as ElementTree
from dataclasses import dataclass, field
from math import cos, radians, sin

# Any other attribute might move or hide a shape in a way that isn't followed here.
INHERITED = {"fill", "font-size", "text-anchor"}
KNOWN = INHERITED | set("""class transform x y width height viewBox rx points cx cy r x1 y1 x2 y2
                           stroke stroke-width font-family font-weight""".split())
TRANSFORM = re.compile(r"translate\((-?\d+) (-?\d+)\)(?: rotate\((-?\d+)\))?")


@dataclass(frozen=True)
class Box:
    left: float
    top: float
    right: float
    bottom: float

    @staticmethod
    def around(points):
        xs, ys = zip(*points)
        return Box(min(xs), min(ys), max(xs), max(ys))

    def holds(self, other):
        return (self.left <= other.left and other.right <= self.right
                and self.top <= other.top and other.bottom <= self.bottom)

    def touches(self, other):
        return (self.left <= other.right and other.left <= self.right
                and self.top <= other.bottom and other.top <= self.bottom)


@dataclass(eq=False)
class Shape:
    tag: str
    kind: str  # its class
    fill: str
    points: list  # a line's points, or else its corners
    text: str = ""
    anchor: tuple = ()  # a text's x and y, or a circle's center
    angle: int = 0
    box: Box = field(init=False)

    def __post_init__(self):
        self.box = Box.around(self.points)

    def overlaps(self, other):
        """Two rectangles are apart if there's a gap when either one is turned level."""
        return all(Box.around(turned(self.points, -angle))
                   .touches(Box.around(turned(other.points, -angle)))
                   for angle in (self.angle, other.angle))


def turned(points, degrees):
    c, s = cos(radians(degrees)), sin(radians(degrees))
    return [(x * c - y * s, x * s + y * c) for x, y in points]


def corners(left, top, width, height):
    return [(left, top), (left + width, top), (left + width, top + height), (left, top + height)]


def text_corners(text, style):
    """These are from its anchor. The widths are a little under Helvetica's."""
    size = int(style["font-size"])
    width = size * sum(0.2 if c in " fijlrtI.,'/:-()" else 0.5 for c in text)
    left = -width * {"start": 0, "middle": 0.5, "end": 1}[style.get("text-anchor", "start")]
    return corners(left, -0.7 * size, width, 0.7 * size)


def flatten(element, x, y, inherited):
    tag = element.tag.split("}")[1]
    assert set(element.attrib) <= KNOWN, element.attrib
    style = inherited | {name: element.get(name) for name in INHERITED & set(element.attrib)}
    dx, dy, angle = map(int, TRANSFORM.fullmatch(element.get("transform", "translate(0 0)")).groups(0))
    x, y = x + dx, y + dy
    assert angle == 0 or (tag == "text" and not {"x", "y"} & set(element.attrib))

    def number(name):
        return float(element.get(name, 0))

    def shape(points, **details):
        return Shape(tag, element.get("class"), style["fill"], [(x + a, y + b) for a, b in points],
                     **details)

    if tag in ("svg", "g"):
        for child in element:
            yield from flatten(child, x, y, style)
    elif tag == "text":
        x, y = x + number("x"), y + number("y")
        outline = turned(text_corners(element.text, style), angle)
        yield shape(outline, text=element.text, anchor=(x, y), angle=angle)
    elif tag == "rect":
        yield shape(corners(number("x"), number("y"), number("width"), number("height")))
    elif tag == "circle":
        x, y, r = x + number("cx"), y + number("cy"), number("r")
        yield shape(corners(-r, -r, 2 * r, 2 * r), anchor=(x, y))
    elif tag == "line":
        yield shape([(number("x1"), number("y1")), (number("x2"), number("y2"))])
    elif tag == "polyline":
        yield shape(map(float, point.split(",")) for point in element.get("points").split())
    else:
        assert tag == "title", tag


class Page:
    def __init__(self, file):
        svg = ElementTree.fromstring(file)
        assert svg.get("viewBox") == f"0 0 {svg.get('width')} {svg.get('height')}"
        self.box = Box(0, 0, int(svg.get("width")), int(svg.get("height")))
        self.paper, *self.shapes = flatten(svg, 0, 0, {})
        self.texts = self.all("text")

    def all(self, tag, kind=None):
        return [shape for shape in self.shapes if shape.tag == tag and kind in (None, shape.kind)]

    def texts_touching(self, box):
        return [text for text in self.texts if box.touches(text.box)]

    def overlapping(self):
        """Yields each two shapes that overlap, in the order that they're painted."""
        above = []
        for at, shape in sorted(enumerate(self.shapes), key=lambda item: item[1].box.top):
            above = [item for item in above if item[1].box.bottom >= shape.box.top]
            for other_at, other in above:
                if shape.box.touches(other.box) and shape.overlaps(other):
                    yield (other, shape) if other_at < at else (shape, other)
            above.append((at, shape))

    def words(self):
        """All the text, in reading order, so that a sentence can be found however it's wrapped."""
        return " ".join(text.text for text in sorted(self.texts, key=lambda text: text.anchor[::-1]))
