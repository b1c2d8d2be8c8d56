"""Reads a staff as a pupil does, from the shapes of its symbols and where they stand. It has its
own idea of what each symbol looks like, and shares no outline or table with the program."""
import dataclasses

from ink import BLACK, Shape

LETTERS = "CDEFGAB"
SPACE = 10  # From one staff line to the next, which is two steps.

# Where music prints the sharps and the flats of a signature, in order.
SIGNATURES = {
    ("treble", "#"): "F5 C5 G5 D5 A4 E5 B4",
    ("treble", "b"): "B4 E5 A4 D5 G4 C5 F4",
    ("bass", "#"): "F3 C3 G3 D3 A2 E3 B2",
    ("bass", "b"): "B2 E3 A2 D3 G2 C3 F2",
}

# A note's length in eighths, by its head, stems, flags or beams, and dots.
EIGHTHS = {
    ("solid", 1, 1, 0): 1,
    ("solid", 1, 0, 0): 2,
    ("solid", 1, 0, 1): 3,
    ("hollow", 1, 0, 0): 4,
    ("hollow", 1, 0, 1): 6,
    ("wide hollow", 0, 0, 0): 8,
    ("solid", 0, 0, 0): 0,  # A pitch with no rhythm, as in the motif.
}


def step(name):
    return 7 * int(name[-1]) + LETTERS.index(name[0])


def is_near(a, b, within=1.5):
    return abs(a - b) <= within


def is_level(shape):
    return not shape.is_filled and shape.height == 0 and shape.width > 0


def is_upright(shape):
    return not shape.is_filled and shape.width == 0 and shape.height > 0


def is_dot(shape):
    return shape.is_filled and 3 < shape.width < 5 and 3 < shape.height < 5


def is_beam(shape):
    return shape.is_filled and len(set(shape.points)) == 4 and shape.width > SPACE


def is_head(shape):
    return shape.is_filled and not is_beam(shape) and 11 < shape.width < 17 \
        and is_near(shape.height, SPACE)


def is_tall_sign(shape):  # A sharp, a flat or a flag.
    return shape.is_filled and 5 < shape.width < 12 and 2 * SPACE < shape.height < 3 * SPACE


@dataclasses.dataclass
class Note:
    name: str  # As it sounds under the key signature, such as F#4.
    step: int
    eighths: int
    head: Shape = dataclasses.field(compare=False)
    beam: Shape | None = dataclasses.field(compare=False)


@dataclasses.dataclass
class Bracket:
    """Notes are given by their place on the staff, counted from 0."""
    notes: list[int]
    ringed: list[int]
    label: str
    is_dashed: bool


class Staff:
    """Music is black and the key's marks are colored. Every shape has to mean something."""

    def __init__(self, shapes):
        is_music = [shape.color == BLACK for shape in shapes if not shape.text]
        assert is_music == sorted(is_music), "a mark is drawn over the notes"
        self.unread = sorted((each for each in shapes if each.color == BLACK), key=lambda s: s.x)
        assert not any("opacity" in shape.style for shape in self.unread)

        lines = self.take(lambda shape: is_level(shape) and shape.width > 10 * SPACE)
        self.middle, self.left, self.right = sum(s.y for s in lines) / 5, lines[0].left, lines[0].right
        assert sorted((line.y - self.middle, line.left, line.right) for line in lines) \
            == [(SPACE * i, self.left, self.right) for i in range(-2, 3)]

        self.clef, self.middle_step = self.read_clef()
        heads = self.take(is_head)
        self.signature = self.read_signature(heads[0].left)
        numerals = sorted(self.take(lambda shape: shape.text), key=lambda shape: shape.y)
        self.meter = "/".join(numeral.text for numeral in numerals) or None
        beams = self.take(is_beam)
        self.notes = [self.read_note(head, beams) for head in heads]

        self.bar_xs = [bar.x for bar in self.take(lambda s: is_upright(s) and self.is_across(s))]
        self.is_final = bool(self.take(lambda s: self.is_across(s) and s.right == self.right))
        assert not self.unread, f"stray ink: {self.unread}"

        self.unread = sorted((each for each in shapes if each.color != BLACK), key=lambda s: s.x)
        self.names = [each for note in self.notes for each in self.take(
            lambda s: s.text and is_near(s.x, note.head.x) and s.y > note.head.bottom + SPACE)]
        self.captions = [name.text for name in self.names]
        self.brackets = [self.read_bracket(stroke)
                         for stroke in self.take(lambda s: not s.is_filled and not s.text)]
        assert not self.unread, f"stray marks: {self.unread}"

    def take(self, test):
        taken = [shape for shape in self.unread if test(shape)]
        if taken:
            self.unread = [shape for shape in self.unread if shape not in taken]
        return taken

    def is_across(self, shape):
        return (shape.y, shape.height) == (self.middle, 4 * SPACE)

    def steps_up(self, y):
        steps = round(2 * (self.middle - y) / SPACE)
        assert is_near(y, self.middle - steps * SPACE / 2, 0.5), "neither on a line nor in a space"
        return steps

    def read_clef(self):
        """Returns the clef's name, and the step that it puts on the middle line."""
        parts = self.take(lambda shape: shape.right < self.left + 4 * SPACE)
        body = max(parts, key=lambda part: part.width)
        dots = [part for part in parts if is_dot(part) and part.left > body.right]
        if dots:  # A bass clef has a dot on each side of F3's line.
            upper, lower = sorted((self.steps_up(dot.y) for dot in dots), reverse=True)
            assert upper - lower == 2 and is_near(body.top, self.middle - 2 * SPACE, 2)
            return "bass", step("F3") - (lower + 1)

        # A treble clef stands out above the staff. Its curl rests on the line below G4's.
        assert body.top < self.middle - 3 * SPACE and is_near(body.bottom, self.middle + 2 * SPACE)
        return "treble", step("G4") + 2

    def read_signature(self, end):
        """Returns the sign that each altered letter has."""
        signature = {}
        for index, shape in enumerate(self.take(lambda each: is_tall_sign(each) and each.x < end)):
            # Each sign has one hole, on the line or space that it alters.
            [y] = [y for y in (self.middle + i * SPACE / 2 for i in range(-6, 7))
                   if shape.top < y < shape.bottom and shape.surrounds(shape.x, y)]
            assert is_near(y, shape.y) or y > shape.y + 4, "neither a sharp nor a flat"
            sign = "#" if is_near(y, shape.y) else "b"
            place = SIGNATURES[self.clef, sign].split()[index]
            assert self.middle_step + self.steps_up(y) == step(place), f"{sign} isn't on {place}"
            signature[place[0]] = sign
        return signature

    def read_note(self, head, beams):
        height = self.steps_up(head.y)
        ledgers = self.take(lambda s: is_level(s) and is_near(s.x, head.x) and s.width > head.width)
        assert sorted(self.steps_up(ledger.y) for ledger in ledgers) \
            == [i for i in range(min(height, 0), max(height, 0) + 1) if i % 2 == 0 and abs(i) > 4]

        dots = self.take(lambda s: is_dot(s) and head.right < s.left < head.right + SPACE
                         and is_near(s.y, head.y, SPACE / 2 + 0.5))
        assert all(self.steps_up(dot.y) % 2 == 1 for dot in dots), "a dot is lost on a line"

        # A stem goes up from the head's right, or down from its left.
        stems = self.take(lambda s: is_upright(s) and s.height > 2 * SPACE and (
            is_near(s.x, head.right) and is_near(s.bottom, head.y)
            or is_near(s.x, head.left) and is_near(s.top, head.y)))
        tails = []
        for stem in stems:
            tip = complex(stem.x, stem.top if stem.y < head.y else stem.bottom)
            tails += self.take(
                lambda s: is_tall_sign(s) and tip in s.points and stem.top < s.y < stem.bottom)
            tails += [beam for beam in beams if tip in beam.points]

        kind = "solid" if head.covers(head.x, head.y) else "hollow"
        look = (f"wide {kind}" if head.width > 1.5 * SPACE else kind, len(stems), len(tails), len(dots))
        assert look in EIGHTHS, f"no note looks like {look}"
        octave, letter = divmod(self.middle_step + height, 7)
        name = f"{LETTERS[letter]}{self.signature.get(LETTERS[letter], '')}{octave}"
        return Note(name, step(name), EIGHTHS[look], head, next(filter(is_beam, tails), None))

    def read_bracket(self, stroke):
        def take_within(test):
            return self.take(lambda shape: stroke.left < shape.x < stroke.right and test(shape))

        inside = [at for at, note in enumerate(self.notes)
                  if stroke.left < note.head.right and note.head.left < stroke.right]
        for head in (self.notes[at].head for at in inside):
            assert stroke.left < head.left and head.right < stroke.right, "a head is half inside"
            assert stroke.bottom < head.top

        rows = sorted(take_within(lambda s: s.text and s.y < stroke.top), key=lambda row: row.y)
        for upper, lower in zip(rows, rows[1:]):
            assert lower.y - upper.y >= float(lower.style["font-size"]), "two labels overlap"

        # A pale band may fill the bracket's width.
        take_within(lambda s: float(s.style.get("opacity", 1)) < 0.3
                    and (s.left, s.right) == (stroke.left, stroke.right))

        ringed = []
        for ring in take_within(lambda s: is_near(s.width, s.height) and s.width > 1.6 * SPACE):
            [at] = [at for at in inside if ring.covers(self.notes[at].head.x, self.notes[at].head.y)]
            ringed.append(at)
        label = " ".join(row.text for row in rows)
        return Bracket(inside, ringed, label, "stroke-dasharray" in stroke.style)
