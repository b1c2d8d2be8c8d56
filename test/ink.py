"""Turns an SVG page into the outlines that a printer would put on paper. A point is a complex
number, x + yj, with y running down the page. Anything that it doesn't know is an error, so that a
new way to move or hide ink can't go unnoticed."""
import cmath
import functools
import math
import re
import xml.etree.ElementTree as xml

BLACK = "#000"
PIECES = [(i + 1) / 8 for i in range(8)]  # A curve becomes this many straight lines.
INHERITED = {"fill", "fill-rule", "stroke", "stroke-width", "stroke-dasharray", "opacity",
             "font-family", "font-size", "font-weight", "text-anchor"}
OTHER = {"class", "transform", "viewBox", "d", "x", "y", "x1", "y1", "x2", "y2", "cx", "cy",
         "r", "rx", "ry", "width", "height"}


def numbers(text):
    return [float(each) for each in re.findall(r"-?[\d.]+", text)]


def turn(degrees):
    return cmath.rect(1, math.radians(degrees))


def stretch(point, rx, ry):
    return complex(point.real * rx, point.imag * ry)


def curve(a, b, c, d):
    return [(1 - t) ** 3 * a + 3 * (1 - t) * t * ((1 - t) * b + t * c) + t ** 3 * d for t in PIECES]


def arc(start, end, rx, ry, degrees, is_large, is_clockwise):
    # Work on the circle that the ellipse is stretched from.
    half = stretch((end - start) / 2 / turn(degrees), 1 / rx, 1 / ry)
    side = 1j if is_large != is_clockwise else -1j
    center = side * half / abs(half) * math.sqrt(max(1 - abs(half) ** 2, 0))
    angle = math.degrees(cmath.phase((half - center) / (-half - center))) % 360
    on_circle = [center - (half + center) * turn(t * (angle if is_clockwise else angle - 360))
                 for t in PIECES]
    return [(start + end) / 2 + stretch(point, rx, ry) * turn(degrees) for point in on_circle]


@functools.cache
def path_outlines(d):
    outlines, pen = [], 0j
    for letter, text in re.findall(r"([A-Za-z])([^A-Za-z]*)", d):
        origin = pen if letter.islower() else 0j
        match letter.upper(), numbers(text):
            case "M", [x, y]:
                outlines.append([origin + complex(x, y)])
            case "L", [x, y]:
                outlines[-1].append(origin + complex(x, y))
            case "H", [x]:
                outlines[-1].append(complex(origin.real + x, pen.imag))
            case "V", [y]:
                outlines[-1].append(complex(pen.real, origin.imag + y))
            case "C", [_, _, _, _, _, _] as xy:
                outlines[-1] += curve(pen, *(origin + complex(*xy[i:i + 2]) for i in (0, 2, 4)))
            case "A", [*ellipse, x, y]:
                outlines[-1] += arc(pen, origin + complex(x, y), *ellipse)
            case "Z", []:
                outlines[-1].append(outlines[-1][0])
            case _:
                raise ValueError(f"can't read {letter}{text} in a path")
        pen = outlines[-1][-1]
    return outlines


def outlines_of(tag, element):
    def at(x, y):
        return complex(float(element.get(x, 0)), float(element.get(y, 0)))

    match tag:
        case "path":
            return path_outlines(element.get("d"))
        case "line":
            return [[at("x1", "y1"), at("x2", "y2")]]
        case "circle" | "ellipse":
            radii = at("r", "r") + at("rx", "ry")
            return [[at("cx", "cy") + stretch(turn(degrees), radii.real, radii.imag)
                     for degrees in range(0, 360, 30)]]
        case "rect":
            size = at("width", "height")
            return [[at("x", "y") + corner for corner in (0, size.real, size, size.imag * 1j)]]
        case "text" | "tspan":  # Letters aren't measured. A text is the point that it's anchored to.
            return [[at("x", "y")]]
    raise ValueError(f"can't read <{tag}>")


class Shape:
    def __init__(self, outlines, style, text):
        self.outlines, self.style, self.text = outlines, style, text
        self.points = [point for outline in outlines for point in outline]
        xs, ys = [p.real for p in self.points], [p.imag for p in self.points]
        self.left, self.right, self.top, self.bottom = min(xs), max(xs), min(ys), max(ys)
        self.width, self.height = self.right - self.left, self.bottom - self.top
        self.x, self.y = self.left + self.width / 2, self.top + self.height / 2
        self.is_filled = style["fill"] != "none" and len(self.points) > 2
        self.color = style["fill" if self.is_filled or text is not None else "stroke"]

    def __repr__(self):
        return f"<{self.text or self.color} from {self.left:.1f},{self.top:.1f}>"

    def covers(self, x, y):
        """Whether the fill puts ink on this point."""
        winding = 0
        for outline in self.outlines:
            for a, b in zip(outline, outline[1:] + outline[:1]):
                if (a.imag <= y) != (b.imag <= y):
                    crossing = a.real + (y - a.imag) / (b.imag - a.imag) * (b.real - a.real)
                    winding += (crossing > x) * (1 if b.imag > a.imag else -1)
        return winding % 2 == 1 if self.style.get("fill-rule") == "evenodd" else winding != 0

    def surrounds(self, x, y):
        """Whether this point is blank, and has ink on all four sides."""
        reach = [quarter / 4 for quarter in range(int(4 * max(self.width, self.height)))]
        return not self.covers(x, y) and all(
            any(self.covers(x + dx * far, y + dy * far) for far in reach)
            for dx, dy in [(1, 0), (-1, 0), (0, 1), (0, -1)])


def read(path):
    """Returns the shapes of each staff, the motif's first, and then the page's other shapes. Class
    names only say which staff a shape belongs to."""
    staves, others = [], []

    def visit(element, style, rotation, origin, shapes):
        assert set(element.keys()) <= INHERITED | OTHER, element.attrib
        style = style | {name: value for name, value in element.items() if name in INHERITED}
        for name, text in re.findall(r"(\w+)\((.*?)\)", element.get("transform", "")):
            if name == "rotate":
                rotation *= turn(*numbers(text))
            else:
                assert name == "translate"
                origin += rotation * complex(*numbers(text))
        if element.get("class") in ("motif", "line"):
            staves.append(shapes := [])
        tag = element.tag.removeprefix("{http://www.w3.org/2000/svg}")
        is_in_rows = tag == "text" and not element.text  # Each of its tspans has its own place.
        if tag in ("svg", "g") or is_in_rows:
            for child in element:
                visit(child, style, rotation, origin, shapes)
        elif tag == "style":  # It may only size the paper.
            assert re.fullmatch(r"@page { size: 210mm \d+mm; margin: 0 }", element.text)
        else:
            outlines = [[origin + rotation * point for point in outline]
                        for outline in outlines_of(tag, element)]
            text = "".join(element.itertext()) if tag in ("text", "tspan") else None
            shapes.append(Shape(outlines, style, text))

    root = xml.parse(path).getroot()
    visit(root, {"fill": BLACK, "stroke": "none"}, 1, 0j, others)

    _, _, width, height = numbers(root.get("viewBox"))
    for shape in others + [shape for staff in staves for shape in staff]:
        assert shape.color != "none", f"{shape} is invisible"
        assert 0 <= shape.left and shape.right <= width, f"{shape} is off the page"
        assert 0 <= shape.top and shape.bottom <= height, f"{shape} is off the page"
    for upper, lower in zip(staves, staves[1:]):
        assert max(shape.bottom for shape in upper) < min(shape.top for shape in lower), \
            "two staves run into each other"
    return staves, others
