#!/usr/bin/env python3
"""Solves the built program's worksheets from their ink, and compares the key and the sound with
that. It runs in an empty folder."""
import dataclasses
import math
import os
import pathlib
import struct
import subprocess
import wave

import ink
from notation import Staff, step

ALL = ["higher", "upside down", "backward"]
WARNING = "Beware of near misses, which have one wrong note."
CHANCE_NOTE = "Near misses that came about by chance are not marked."
ADVICE = "Count steps on the staff, and ignore the rhythm and the bar lines."
RHYTHM_ADVICE = "The rhythm is a clue, but count steps on the staff to be sure."
LENGTHS = {1: "e", 2: "q", 3: "q.", 4: "h", 6: "h.", 8: "w"}


@dataclasses.dataclass(kw_only=True)
class Lesson:
    """What to ask the program for, and what to expect of it."""
    motif: str
    range: str
    is_default_range: bool = False  # If so, the range is expected and isn't typed.
    clef: str = "treble"  # The one to expect.
    scale: str | None = None
    beats: int = 4
    learned: list[str] = dataclasses.field(default_factory=ALL.copy)
    echoes: int = 5
    near_misses: int = 3
    rhythm: tuple[str, int] | None = None  # The motif's bars, and its first beat.
    backward_rhythm: tuple[str, float] | None = None  # Those to expect of a backward copy.
    cadence: str | None = None  # Asks for a cadence, and expects these five notes.
    has_sound: bool = False
    seed: int = 1

    def files(self):
        return {"--out": "page.svg", "--key": "key.svg"} \
            | ({"--sound": "tune.wav"} if self.has_sound else {})

    def arguments(self):
        words = [self.motif, "--meter", f"{self.beats}/4", "--echoes", str(self.echoes),
                 "--near-misses", str(self.near_misses), "--seed", str(self.seed)]
        words += ["--" + name.replace(" ", "-") for name in self.learned]
        if not self.is_default_range:
            words += ["--range", self.range]
        if self.scale:
            words += ["--scale", self.scale]
        if self.rhythm:
            bars, beat = self.rhythm
            words += ["--rhythm", bars.replace("| ", ""), "--first-beat", str(beat)]
        if self.cadence:
            words += ["--cadence"]
        return words + [word for pair in self.files().items() for word in pair]


def moves(notes):
    return [b - a for a, b in zip(notes, notes[1:])]


class Foot:
    """The words under the music. The top row has the settings, and perhaps a footnote at its right.
    The rows under it are the arguments that make the page again."""

    def __init__(self, texts):
        top = min(text.y for text in texts)
        self.settings, *self.footnotes = sorted((text for text in texts if text.y == top),
                                            key=lambda text: text.x)
        self.rows = [text for text in texts if text.y != top]
        self.arguments = "".join(row.text for row in self.rows)


class Page:
    def __init__(self, path):
        staves, others = ink.read(path)
        self.motif, *self.lines = [Staff(shapes) for shapes in staves]
        self.melody = [note for line in self.lines for note in line.notes]
        self.words = [shape.text for shape in others if shape.text]
        music_bottom = max(shape.bottom for shape in staves[-1])
        self.foot = Foot([shape for shape in others if shape.text
                          and shape.y - float(shape.style["font-size"]) > music_bottom])


def solve(notes, motif):
    """Returns the names of the disguises at each place that has the motif's shape."""
    up, down = moves(motif), [-move for move in moves(motif)]
    answers = {}
    for start in range(len(notes) - len(motif) + 1):
        run = notes[start:start + len(motif)]
        if moves(run) in (up, down, up[::-1], down[::-1]):
            fits = [moves(run) == up and run[0] > motif[0], moves(run) == down, run == motif[::-1]]
            answers[start] = [name for name, does_fit in zip(ALL, fits) if does_fit]
    return answers


def label_for(number, names, rise):
    steps = "1 step" if rise == 1 else f"{rise} steps"
    return f"{number}. " + " = ".join(
        f"higher by {steps}" if name == "higher" else name for name in names)


def check_key(key, motif, learned, answers, near_miss_count):
    labels, starts, first = {}, [], 0
    for line in key.lines:
        for bracket in line.brackets:
            run = [line.notes[at].step for at in bracket.notes]
            assert len(run) == len(motif)
            starts.append(first + bracket.notes[0])
            if not bracket.is_dashed:
                assert not bracket.ringed
                labels[starts[-1]] = bracket.label
                continue

            # Moving the ringed note by a step or two has to make the echo that the label names.
            [wrong] = [at - bracket.notes[0] for at in bracket.ringed]
            mended = [run[:wrong] + [run[wrong] + by] + run[wrong + 1:] for by in (-2, -1, 1, 2)]
            assert not solve(run, motif), "a near miss has the motif's shape"
            assert bracket.label in [f"near miss ({name})" for notes in mended
                                     for name in solve(notes, motif).get(0, []) if name in learned]
        first += len(line.notes)

    assert labels == {start: label_for(number, names, key.melody[start].step - motif[0])
                      for number, (start, names) in enumerate(answers.items(), 1)}
    assert len(starts) == len(answers) + near_miss_count

    # What's outside the brackets is at least two notes long, and singable.
    assert all(distance >= len(motif) + 2 for distance in moves(starts))
    bracketed = {start + i for start in starts for i in range(len(motif) - 1)}
    assert all(at in bracketed or abs(move) <= 2
               for at, move in enumerate(moves([note.step for note in key.melody])))


def check_bars(lines, beats):
    assert [line.meter for line in lines] == [f"{beats}/4"] + [None] * (len(lines) - 1)
    assert [line.is_final for line in lines] == [False] * (len(lines) - 1) + [True]
    for line in lines:
        xs = [note.head.x for note in line.notes]
        bars = [[note.eighths for note in line.notes if left < note.head.x < right]
                for left, right in zip([0] + line.bar_xs, line.bar_xs)]
        assert all(sum(bar) == 2 * beats and min(bar) > 0 for bar in bars), bars
        assert len(bars[-1]) == 1, "a line has to end on a note that fills its bar"
        assert xs[-1] < line.bar_xs[-1] and min(moves(xs), default=20) >= 20
        check_beams(line)


def check_beams(staff, time=0):
    """Two eighths share a beam just if they fill a beat. The first note begins at `time`."""
    partners = {}
    for at, note in enumerate(staff.notes):
        if time % 2 == 0 and [each.eighths for each in staff.notes[at:at + 2]] == [1, 1]:
            partners[at] = partners[at + 1] = [at, at + 1]
        assert [i for i, other in enumerate(staff.notes) if note.beam and other.beam is note.beam] \
            == partners.get(at, [])
        time += note.eighths


def written(staff, places):
    """Returns the lengths of these notes and the bar lines between them, as in "e e | q"."""
    notes = [staff.notes[at] for at in places]
    symbols = [(note.head.x, LENGTHS[note.eighths]) for note in notes]
    symbols += [(x, "|") for x in staff.bar_xs if notes[0].head.x < x < notes[-1].head.x]
    return " ".join(text for _, text in sorted(symbols))


def span(words):
    """Returns where a text begins and ends at most, if its letters average 0.6 of their size."""
    width = 0.6 * float(words.style["font-size"]) * len(words.text)
    left = words.x - width * {"start": 0, "middle": 0.5, "end": 1}[words.style.get("text-anchor", "start")]
    return left, left + width


def check_warnings(page, key):
    assert all(any(WARNING in words for words in sheet.words) for sheet in (page, key))
    assert not any(CHANCE_NOTE in words for words in page.words)
    assert not page.foot.footnotes
    [note] = key.foot.footnotes
    assert note.text == CHANCE_NOTE
    assert span(key.foot.settings)[1] < span(note)[0], "the note runs into the seed"
    assert span(note)[1] <= key.lines[-1].right, "the note runs into the margin"


def check_foot(page, key, files):
    """Types the foot's arguments at a shell, which has to make the same files again."""
    arguments = page.foot.arguments
    assert key.foot.arguments == arguments
    for above, row in zip([key.foot.settings] + key.foot.rows, key.foot.rows):
        assert row.y - above.y > float(row.style["font-size"]) >= 12, "a row is crowded or too small"
        assert span(row)[1] <= key.lines[-1].right, "a row runs into the margin"

    assert not any(word in arguments for pair in files.items() for word in pair)
    outputs = " ".join(f"{option} again-{name}" for option, name in files.items())
    subprocess.run(f'"$PROGRAM" {arguments} {outputs}', shell=True, check=True)
    for name in files.values():
        assert pathlib.Path(f"again-{name}").read_bytes() == pathlib.Path(name).read_bytes()


def check_motif_rhythm(staff, beats, bars, beat):
    assert staff.meter == f"{beats}/4" and written(staff, range(len(staff.notes))) == bars
    ends_bar = (2 * (beat - 1) + sum(note.eighths for note in staff.notes)) % (2 * beats) == 0
    assert len(staff.bar_xs) == bars.count("|") + ends_bar
    check_beams(staff)
    for left, right in zip(staff.names, staff.names[1:]):
        assert span(left)[1] < span(right)[0], "two names overlap"


def check_copies(key, beats, forward, backward):
    for line in key.lines:
        for bracket in line.brackets:
            time = sum(note.eighths for note in line.notes[:bracket.notes[0]]) % (2 * beats)
            assert (written(line, bracket.notes), 1 + time / 2) \
                == (backward if "backward" in bracket.label else forward)


def strength(samples, number):
    turn = 2 * math.pi * 440 * 2 ** ((number - 69) / 12) / 44100
    return abs(sum(sample * complex(math.cos(turn * at), math.sin(turn * at))
                   for at, sample in enumerate(samples)))


def key_number(name):
    """Counts a piano's keys as MIDI does, where C4 is 60."""
    return 12 * (int(name[-1]) + 1) + "C D EF G A B".index(name[0]) \
        + name.count("#") - name.count("b")


def check_sound(page):
    """Listens for the notes that the page shows, under its clef and its key signature."""
    motif, melody = page.motif.notes, [(note.name, note.eighths) for note in page.melody]
    with wave.open("tune.wav") as sound:
        assert sound.getparams()[:3] == (1, 2, 44100)
        for name, length in [(note.name, note.eighths or 2) for note in motif] + [(None, 6)] + melody:
            samples = struct.unpack(f"<{length * 14700}h", sound.readframes(length * 14700))
            if name is None:
                assert not any(samples)
                continue
            heard = max(range(43, 82), key=lambda number: strength(samples[:3000], number))
            assert heard == key_number(name)
        assert sound.readframes(1) == b""


def check_cadence(page, ending):
    assert [note.name for note in page.melody[-5:]] == ending.split()
    for name in "page.svg", "key.svg":  # The ending has no label. Only the foot's arguments name it.
        assert "cadence" not in open(name, encoding="utf-8").read().replace(" --cadence", "", 1).lower()


def check_sheet(sheet, lesson, signature):
    """Checks what the worksheet and the key both show."""
    assert [note.name for note in sheet.motif.notes] == lesson.motif.split() == sheet.motif.captions
    assert any(f"exactly {lesson.echoes} echo" in words for words in sheet.words)
    assert [words for words in sheet.words if words in ALL] == lesson.learned
    for staff in [sheet.motif] + sheet.lines:
        assert staff.clef == lesson.clef and staff.signature == signature
    check_bars(sheet.lines, lesson.beats)
    assert f"{RHYTHM_ADVICE if lesson.rhythm else ADVICE} {WARNING}" in sheet.words
    if lesson.rhythm:
        check_motif_rhythm(sheet.motif, lesson.beats, *lesson.rhythm)
    assert sheet.foot.settings.text.endswith(f", range {lesson.range}, seed {lesson.seed}")


def check(**fields):
    """Makes the puzzle for a Lesson with these fields, checks it, and returns its worksheet."""
    lesson = Lesson(**fields)
    print(*lesson.arguments())
    subprocess.run([os.environ["PROGRAM"], *lesson.arguments()], check=True)
    page, key = Page("page.svg"), Page("key.svg")
    for sheet in page, key:
        check_sheet(sheet, lesson, page.motif.signature)

    motif, notes = ([note.step for note in each] for each in (page.motif.notes, page.melody))
    low, high = lesson.range.split("-")
    assert step(low) <= min(notes) and max(notes) <= step(high)

    answers = {start: [name for name in names if name in lesson.learned]
               for start, names in solve(notes, motif).items()}
    assert len(answers) == lesson.echoes and all(answers.values())
    assert key.melody == page.melody
    assert not any(line.brackets or line.captions for line in page.lines), "answers are given away"
    check_key(key, motif, lesson.learned, answers, lesson.near_misses)
    check_foot(page, key, lesson.files())
    check_warnings(page, key)
    if lesson.rhythm:
        check_copies(key, lesson.beats, lesson.rhythm, lesson.backward_rhythm)
    if lesson.cadence:
        check_cadence(page, lesson.cadence)
    if lesson.has_sound:
        check_sound(page)
    return page


def check_signatures():
    """Tries every scale in both clefs, and on both sides of where the clef changes."""
    majors = "Cb Gb Db Ab Eb Bb F C G D A E B F# C#".split()
    minors = "Ab Eb Bb F C G D A E B F# C# G# D# A#".split()
    for sharps, major, minor in zip(range(-7, 8), majors, minors):
        signature = {letter: "#" for letter in "FCGDAEB"[:max(sharps, 0)]}
        signature |= {letter: "b" for letter in "BEADGCF"[:max(-sharps, 0)]}
        for clef, home, mode, ends in [("treble", major, "major", "F3 G4"),
                                       ("bass", minor, "minor", "F3 F4")]:
            low, high, *typed = [letter + signature.get(letter, "") + octave
                                 for letter, octave in f"{ends} C4 D4 B3 E4 A3".split()]
            scale = home + ("m" if mode == "minor" else "")
            page = check(motif=" ".join(typed), range=f"{low}-{high}", clef=clef, scale=scale,
                         beats=2 + sharps % 3, echoes=3, seed=1)
            assert page.motif.signature == signature
            assert page.melody[0].name[:-1] == home == page.melody[-1].name[:-1]
            assert f"{home} {mode}, range {low}-{high}, seed 1" in page.words


for seed in range(10):
    check(motif="C4 D4 E4 G4 D4", range="C4-E5", seed=seed)
    check(motif="Eb3 F3 G3 Ab3 Bb3", range="Bb2-C4", clef="bass",  # Backward is upside down.
          beats=2, echoes=7, seed=seed)
    check(motif="E4 G4 C5 C5 G4 E4", range="E4-C5", learned=["backward"],  # A palindrome.
          beats=3, echoes=3, seed=seed)
    check(motif="A4 A4 A4 A4 A4", range="G4-B4", learned=["higher", "upside down"], echoes=4,
          seed=seed)
    check(motif="C#4 D#4 E#4 D#4 B#4 A#4", range="C#4-C#5", learned=["upside down"],
          beats=2, echoes=9, seed=seed)
    check(motif="C0 B9 C0 D5 A9", range="C0-B9", learned=["upside down", "backward"],
          beats=3, echoes=1, seed=seed)
check(motif="C4 D4 E4 G4 D4", range="A3-C5", near_misses=0)
check_signatures()

# The widest settings at the foot, and the longest arguments.
check(motif="C#4 D#4 E#4 G#4 D#4", range="A#3-C#5", scale="A#m", beats=3, echoes=12,
      seed=2 ** 64 - 1)
check(motif="C#4 D#4 E#4 G#4 F#4 D#4", range="A#3-D#5", scale="A#m", beats=3,
      learned=["upside down", "backward"], echoes=100, near_misses=100, seed=2 ** 64 - 1,
      rhythm=("q | q. q. | q. q. | q.", 3), backward_rhythm=("q. | q. q. | q. q. | q", 2.5),
      cadence="E#4 D#4 C#4 B#3 A#3")

# Rhythms.
LONDON_BRIDGE = dict(motif="G4 A4 G4 F4 E4 F4",
                     rhythm=("q. e q q | q q", 1), backward_rhythm=("q q | q q e q.", 3))
BIRTHDAY = dict(motif="G4 G4 A4 G4 C5 B4", beats=3,
                rhythm=("e e | q q q | h", 3), backward_rhythm=("h | q q q | e e", 2))
for seed in range(1, 5):
    check(**LONDON_BRIDGE, range="C4-D5", seed=seed)
    check(**BIRTHDAY, range="E4-F5", seed=seed)
    check(motif="C4 D4 E4 F4 G4", range="A3-C5", learned=["upside down", "backward"], seed=seed,
          rhythm=("e e e e h", 1), backward_rhythm=("h e e e e", 1))
    check(motif="Cb3 Db3 Eb3 Gb3 Fb3 Ab3", range="Ab2-Cb4", clef="bass", seed=seed,
          rhythm=("w | w | w | w | w | w", 1), backward_rhythm=("w | w | w | w | w | w", 1))
    check(motif="C#4 D#4 E#4 G#4 B#4 A#4", range="A#3-E#5", seed=seed,
          rhythm=("e q. | w | h. q | e", 3), backward_rhythm=("e | q h. | w | q. e", 4.5))

# Sounds. In the second, Cb4 sounds as B3.
check(motif="G4 F#4 D4 E4 B4", range="D4-E5", beats=3, echoes=2, has_sound=True)
check(motif="Eb3 Fb3 Ab3 Cb4 Bb3", range="Cb3-Eb4", clef="bass", echoes=2, has_sound=True)
check(**BIRTHDAY, range="E4-F5", echoes=2, has_sound=True)

# Cadences.
IN_C = "G4 F4 E4 D4 C4"
check(motif="C4 D4 E4 G4 D4", range="A3-C5", is_default_range=True, cadence=IN_C, has_sound=True)
check(motif="E4 F#4 G4 B4 A4 F#4", range="C4-E5", is_default_range=True, scale="Em", beats=3,
      cadence="B4 A4 G4 F#4 E4", seed=2)
check(motif="C4 F4 E4 F4 A4 G4", range="A3-D5", is_default_range=True, scale="F",
      rhythm=("q | q. e q q | q.", 4), backward_rhythm=("q. | q q e q. | q", 3.5),
      cadence="C5 Bb4 A4 G4 F4", seed=3)
check(**BIRTHDAY, range="E4-G5", is_default_range=True, cadence="G5 F5 E5 D5 C5", seed=4)
check(motif="B4 A4 G4 A4 B4 B4", range="C4-E5", is_default_range=True, beats=2, cadence=IN_C, seed=5)
check(motif="C4 D4 E4 D4 D4", range="C4-G4", echoes=100, near_misses=100, cadence=IN_C, seed=6)

# Five notes can't settle a key, so Frère Jacques only ends on D if it's told to.
check(motif="D4 E4 F#4 D4 D4", range="G3-B4", is_default_range=True, cadence="D4 C4 B3 A3 G3")
check(motif="D4 E4 F#4 D4 D4", range="B3-B4", is_default_range=True, scale="D",
      cadence="A4 G4 F#4 E4 D4")

# A range that grows for the cadence, down or up, keeps its clef. One that's typed has its own.
check(motif="B3 C4 D4 B3 B3", range="E3-G4", is_default_range=True, clef="treble", scale="Em",
      cadence="B3 A3 G3 F#3 E3")
check(motif="B3 C4 D4 B3 B3", range="E3-G4", clef="bass", scale="Em", cadence="B3 A3 G3 F#3 E3")
check(motif="A3 B3 C4 A3 A3", range="F3-G4", is_default_range=True, clef="bass", cadence=IN_C)

# These endings are echoes, so they're counted and bracketed.
RISING = dict(motif="C4 D4 E4 F4 G4", range="A3-C5", is_default_range=True, cadence=IN_C)
check(**RISING)
check(**RISING, scale="C", echoes=1, near_misses=0)
check(**RISING, scale="C", learned=["higher", "upside down"],
      rhythm=("q q q q | w", 1), backward_rhythm=("w | q q q q", 1))
check(motif="D4 E4 F4 G4 A4", range="B3-D5", is_default_range=True, beats=2, cadence=IN_C,
      rhythm=("e e e e | h", 1), backward_rhythm=("h | e e e e", 1))

# The most that can be asked for.
check(motif="C4 D4 E4 G4 D4", range="A3-C5", beats=2, echoes=100, near_misses=100, seed=4,
      rhythm=("e q e | h | e", 1), backward_rhythm=("e | h | e q e", 2.5))
check(motif="C4 D4 E4 F4 G4", range="A3-E5", echoes=100, near_misses=100)
