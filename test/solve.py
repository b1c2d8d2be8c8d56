#!/usr/bin/env python3
"""Solves the built program's worksheets from their ink, and compares the key and the sound with
that. It runs in an empty folder."""
import math
import os
import pathlib
import struct
import subprocess
import wave

import ink
from notation import Staff, step

ALL = ["higher", "upside down", "backward"]
WARNING = "Beware of near misses, which have one wrong note."
CHANCE_NOTE = "Near misses that came about by chance are not marked."
ADVICE = "Count steps on the staff, and ignore the rhythm and the bar lines."
RHYTHM_ADVICE = "The rhythm is a clue, but count steps on the staff to be sure."
LENGTHS = {1: "e", 2: "q", 3: "q.", 4: "h", 6: "h.", 8: "w"}


def moves(notes):
    return [b - a for a, b in zip(notes, notes[1:])]


class Page:
    def __init__(self, path):
        staves, others = ink.read(path)
        self.motif, *self.lines = [Staff(shapes) for shapes in staves]
        self.melody = [note for line in self.lines for note in line.notes]
        self.words = [shape.text for shape in others if shape.text]
        music_bottom = max(shape.bottom for shape in staves[-1])
        self.foot = sorted((shape for shape in others if shape.text
                            and shape.y - float(shape.style["font-size"]) > music_bottom),
                           key=lambda shape: shape.x)


def solve(notes, motif):
    """Returns the names of the disguises at each place that has the motif's shape."""
    up, down = moves(motif), [-move for move in moves(motif)]
    answers = {}
    for start in range(len(notes) - len(motif) + 1):
        run = notes[start:start + len(motif)]
        if moves(run) in (up, down, up[::-1], down[::-1]):
            fits = [moves(run) == up and run[0] > motif[0], moves(run) == down, run == motif[::-1]]
            answers[start] = [name for name, does_fit in zip(ALL, fits) if does_fit]
    return answers


def label_for(number, names, rise):
    steps = "1 step" if rise == 1 else f"{rise} steps"
    return f"{number}. " + " = ".join(
        f"higher by {steps}" if name == "higher" else name for name in names)


def check_key(key, motif, learned, answers, near_miss_count):
    labels, starts, first = {}, [], 0
    for line in key.lines:
        for bracket in line.brackets:
            run = [line.notes[at].step for at in bracket.notes]
            assert len(run) == len(motif)
            starts.append(first + bracket.notes[0])
            if not bracket.is_dashed:
                assert not bracket.ringed
                labels[starts[-1]] = bracket.label
                continue

            # Moving the ringed note by a step or two has to make the echo that the label names.
            [wrong] = [at - bracket.notes[0] for at in bracket.ringed]
            mended = [run[:wrong] + [run[wrong] + by] + run[wrong + 1:] for by in (-2, -1, 1, 2)]
            assert not solve(run, motif), "a near miss has the motif's shape"
            assert bracket.label in [f"near miss ({name})" for notes in mended
                                     for name in solve(notes, motif).get(0, []) if name in learned]
        first += len(line.notes)

    assert labels == {start: label_for(number, names, key.melody[start].step - motif[0])
                      for number, (start, names) in enumerate(answers.items(), 1)}
    assert len(starts) == len(answers) + near_miss_count

    # What's outside the brackets is at least two notes long, and singable.
    assert all(distance >= len(motif) + 2 for distance in moves(starts))
    bracketed = {start + i for start in starts for i in range(len(motif) - 1)}
    assert all(at in bracketed or abs(move) <= 2
               for at, move in enumerate(moves([note.step for note in key.melody])))


def check_bars(lines, beats):
    assert [line.meter for line in lines] == [f"{beats}/4"] + [None] * (len(lines) - 1)
    assert [line.is_final for line in lines] == [False] * (len(lines) - 1) + [True]
    for line in lines:
        xs = [note.head.x for note in line.notes]
        bars = [[note.eighths for note in line.notes if left < note.head.x < right]
                for left, right in zip([0] + line.bar_xs, line.bar_xs)]
        assert all(sum(bar) == 2 * beats and min(bar) > 0 for bar in bars), bars
        assert len(bars[-1]) == 1, "a line has to end on a note that fills its bar"
        assert xs[-1] < line.bar_xs[-1] and min(moves(xs), default=20) >= 20
        check_beams(line)


def check_beams(staff, time=0):
    """Two eighths share a beam just if they fill a beat. The first note begins at `time`."""
    partners = {}
    for at, note in enumerate(staff.notes):
        if time % 2 == 0 and [each.eighths for each in staff.notes[at:at + 2]] == [1, 1]:
            partners[at] = partners[at + 1] = [at, at + 1]
        assert [i for i, other in enumerate(staff.notes) if note.beam and other.beam is note.beam] \
            == partners.get(at, [])
        time += note.eighths


def written(staff, places):
    """Returns the lengths of these notes and the bar lines between them, as in "e e | q"."""
    notes = [staff.notes[at] for at in places]
    symbols = [(note.head.x, LENGTHS[note.eighths]) for note in notes]
    symbols += [(x, "|") for x in staff.bar_xs if notes[0].head.x < x < notes[-1].head.x]
    return " ".join(text for _, text in sorted(symbols))


def span(words):
    """Returns where a text begins and ends at most, if its letters average 0.6 of their size."""
    width = 0.6 * float(words.style["font-size"]) * len(words.text)
    left = words.x - width * {"start": 0, "middle": 0.5, "end": 1}[words.style.get("text-anchor", "start")]
    return left, left + width


def check_warnings(page, key):
    assert all(any(WARNING in words for words in sheet.words) for sheet in (page, key))
    assert not any(CHANCE_NOTE in words for words in page.words)
    settings, *_, note = key.foot
    assert note.text == CHANCE_NOTE
    assert span(settings)[1] < span(note)[0], "the note runs into the seed"
    assert span(note)[1] <= key.lines[-1].right, "the note runs into the margin"


def check_line(page, key, has_sound):
    """Types the foot's line at a shell, which has to make the same files again."""
    _, *rows = page.foot
    line = "".join(row.text for row in rows)
    assert "".join(row.text for row in key.foot[1:-1]) == line
    for above, row in zip(key.foot, key.foot[1:-1]):
        assert row.y - above.y > float(row.style["font-size"]) >= 12, "a row is crowded or too small"
        assert span(row)[1] <= key.lines[-1].right, "the line runs into the margin"

    files = {"--out": "page.svg", "--key": "key.svg"} | ({"--sound": "tune.wav"} if has_sound else {})
    assert not any(word in line for pair in files.items() for word in pair)
    outputs = " ".join(f"{option} again-{name}" for option, name in files.items())
    subprocess.run(f'"$PROGRAM" {line} {outputs}', shell=True, check=True)
    for name in files.values():
        assert pathlib.Path(f"again-{name}").read_bytes() == pathlib.Path(name).read_bytes()


def check_motif_rhythm(staff, beats, bars, beat):
    assert staff.meter == f"{beats}/4" and written(staff, range(len(staff.notes))) == bars
    ends_bar = (2 * (beat - 1) + sum(note.eighths for note in staff.notes)) % (2 * beats) == 0
    assert len(staff.bar_xs) == bars.count("|") + ends_bar
    check_beams(staff)
    for left, right in zip(staff.names, staff.names[1:]):
        assert span(left)[1] < span(right)[0], "two names overlap"


def check_copies(key, beats, forward, backward):
    for line in key.lines:
        for bracket in line.brackets:
            time = sum(note.eighths for note in line.notes[:bracket.notes[0]]) % (2 * beats)
            assert (written(line, bracket.notes), 1 + time / 2) \
                == (backward if "backward" in bracket.label else forward)


def check(typed, low, high, clef, beats, count, learned, *options, near_misses=3, rhythms=None,
          is_default_range=False):
    """Makes a puzzle and checks it, and returns its worksheet. `clef` is the one to expect.
    `rhythms` has the motif's bars and first beat, and then those to expect of a backward copy."""
    if rhythms:
        bars, beat = rhythms[0]
        options += ("--rhythm", bars.replace("| ", ""), "--first-beat", str(beat))
    print(typed, low, high, beats, count, learned, *options)
    flags = ["--" + name.replace(" ", "-") for name in learned]
    if not is_default_range:
        flags += ["--range", f"{low}-{high}"]
    subprocess.run(
        [os.environ["PROGRAM"], typed, "--meter", f"{beats}/4",
         "--echoes", str(count), "--near-misses", str(near_misses),
         "--out", "page.svg", "--key", "key.svg", *flags, *options],
        check=True)
    page, key = Page("page.svg"), Page("key.svg")
    for sheet in page, key:
        assert [note.name for note in sheet.motif.notes] == typed.split() == sheet.motif.captions
        assert any(f"exactly {count} echo" in words for words in sheet.words)
        assert [words for words in sheet.words if words in ALL] == learned
        for staff in [sheet.motif] + sheet.lines:
            assert staff.clef == clef and staff.signature == page.motif.signature
        check_bars(sheet.lines, beats)
        assert f"{RHYTHM_ADVICE if rhythms else ADVICE} {WARNING}" in sheet.words
        if rhythms:
            check_motif_rhythm(sheet.motif, beats, *rhythms[0])
        assert sheet.foot[0].text.endswith(
            f", range {low}-{high}, seed {options[options.index('--seed') + 1]}")

    motif, notes = ([note.step for note in each] for each in (page.motif.notes, page.melody))
    assert step(low) <= min(notes) and max(notes) <= step(high)

    answers = {start: [name for name in names if name in learned]
               for start, names in solve(notes, motif).items()}
    assert len(answers) == count and all(answers.values())
    assert key.melody == page.melody
    assert not any(line.brackets or line.captions for line in page.lines), "answers are given away"
    check_key(key, motif, learned, answers, near_misses)
    if rhythms:
        check_copies(key, beats, *rhythms)
    check_line(page, key, "--sound" in options)
    check_warnings(page, key)
    return page


def strength(samples, number):
    turn = 2 * math.pi * 440 * 2 ** ((number - 69) / 12) / 44100
    return abs(sum(sample * complex(math.cos(turn * at), math.sin(turn * at))
                   for at, sample in enumerate(samples)))


def key_number(name):
    """Counts a piano's keys as MIDI does, where C4 is 60."""
    return 12 * (int(name[-1]) + 1) + "C D EF G A B".index(name[0]) \
        + name.count("#") - name.count("b")


def check_sound(*request, rhythms=None):
    listen(check(*request, 2, ALL, "--sound", "tune.wav", "--seed", "1", rhythms=rhythms))


def listen(page):
    """Listens for the notes that the page shows, under its clef and its key signature."""
    motif, melody = page.motif.notes, [(note.name, note.eighths) for note in page.melody]
    with wave.open("tune.wav") as sound:
        assert sound.getparams()[:3] == (1, 2, 44100)
        for name, length in [(note.name, note.eighths or 2) for note in motif] + [(None, 6)] + melody:
            samples = struct.unpack(f"<{length * 14700}h", sound.readframes(length * 14700))
            if name is None:
                assert not any(samples)
                continue
            heard = max(range(43, 82), key=lambda number: strength(samples[:3000], number))
            assert heard == key_number(name)
        assert sound.readframes(1) == b""


def check_cadence(ending, typed, low, high, beats, seed, *options, count=5, clef="treble",
                  learned=ALL, **settings):
    """Checks a puzzle whose last five notes have to be `ending`, and returns its worksheet."""
    page = check(typed, low, high, clef, beats, count, learned, "--cadence", "--seed", str(seed),
                 *options, **settings)
    assert [note.name for note in page.melody[-5:]] == ending.split()
    for name in "page.svg", "key.svg":  # The ending has no label. Only the line to type names it.
        assert "cadence" not in open(name, encoding="utf-8").read().replace(" --cadence", "", 1).lower()
    return page


def check_signatures():
    """Tries every scale in both clefs, and on both sides of where the clef changes."""
    majors = "Cb Gb Db Ab Eb Bb F C G D A E B F# C#".split()
    minors = "Ab Eb Bb F C G D A E B F# C# G# D# A#".split()
    for sharps, major, minor in zip(range(-7, 8), majors, minors):
        signature = {letter: "#" for letter in "FCGDAEB"[:max(sharps, 0)]}
        signature |= {letter: "b" for letter in "BEADGCF"[:max(-sharps, 0)]}
        for clef, home, mode, ends in [("treble", major, "major", "F3 G4"),
                                       ("bass", minor, "minor", "F3 F4")]:
            low, high, *typed = [letter + signature.get(letter, "") + octave
                                 for letter, octave in f"{ends} C4 D4 B3 E4 A3".split()]
            scale = home + ("m" if mode == "minor" else "")
            page = check(" ".join(typed), low, high, clef, 2 + sharps % 3, 3, ALL,
                         "--scale", scale, "--seed", "1")
            assert page.motif.signature == signature
            assert page.melody[0].name[:-1] == home == page.melody[-1].name[:-1]
            assert f"{home} {mode}, range {low}-{high}, seed 1" in page.words


for number in range(10):
    seed = ["--seed", str(number)]
    check("C4 D4 E4 G4 D4", "C4", "E5", "treble", 4, 5, ALL, *seed)
    check("Eb3 F3 G3 Ab3 Bb3", "Bb2", "C4", "bass", 2, 7, ALL, *seed)  # Backward is upside down.
    check("E4 G4 C5 C5 G4 E4", "E4", "C5", "treble", 3, 3, ["backward"], *seed)  # A palindrome.
    check("A4 A4 A4 A4 A4", "G4", "B4", "treble", 4, 4, ["higher", "upside down"], *seed)
    check("C#4 D#4 E#4 D#4 B#4 A#4", "C#4", "C#5", "treble", 2, 9, ["upside down"], *seed)
    check("C0 B9 C0 D5 A9", "C0", "B9", "treble", 3, 1, ["upside down", "backward"], *seed)
check("C4 D4 E4 G4 D4", "A3", "C5", "treble", 4, 5, ALL, "--seed", "1", near_misses=0)
check("C#4 D#4 E#4 G#4 D#4", "A#3", "C#5", "treble", 3, 12, ALL,  # The widest foot.
      "--scale", "A#m", "--seed", str(2 ** 64 - 1))
check("C#4 D#4 E#4 G#4 F#4 D#4", "A#3", "D#5", "treble", 3, 100, ALL[1:],  # The longest line to type.
      "--scale", "A#m", "--cadence", "--seed", str(2 ** 64 - 1), near_misses=100,
      rhythms=[("q | q. q. | q. q. | q.", 3), ("q. | q. q. | q. q. | q", 2.5)])
check_signatures()
check_sound("G4 F#4 D4 E4 B4", "D4", "E5", "treble", 3)
check_sound("Eb3 Fb3 Ab3 Cb4 Bb3", "Cb3", "Eb4", "bass", 4)  # Cb4 sounds as B3.

LONDON_BRIDGE = ("q. e q q | q q", 1), ("q q | q q e q.", 3)
BIRTHDAY = ("e e | q q q | h", 3), ("h | q q q | e e", 2)
for number in range(1, 5):
    seed = ["--seed", str(number)]
    check("G4 A4 G4 F4 E4 F4", "C4", "D5", "treble", 4, 5, ALL, *seed, rhythms=LONDON_BRIDGE)
    check("G4 G4 A4 G4 C5 B4", "E4", "F5", "treble", 3, 5, ALL, *seed, rhythms=BIRTHDAY)
    check("C4 D4 E4 F4 G4", "A3", "C5", "treble", 4, 5, ["upside down", "backward"], *seed,
          rhythms=[("e e e e h", 1), ("h e e e e", 1)])
    check("Cb3 Db3 Eb3 Gb3 Fb3 Ab3", "Ab2", "Cb4", "bass", 4, 5, ALL, *seed,
          rhythms=[("w | w | w | w | w | w", 1)] * 2)
    check("C#4 D#4 E#4 G#4 B#4 A#4", "A#3", "E#5", "treble", 4, 5, ALL, *seed,
          rhythms=[("e q. | w | h. q | e", 3), ("e | q h. | w | q. e", 4.5)])
check_sound("G4 G4 A4 G4 C5 B4", "E4", "F5", "treble", 3, rhythms=BIRTHDAY)

listen(check_cadence("G4 F4 E4 D4 C4", "C4 D4 E4 G4 D4", "A3", "C5", 4, 1, "--sound", "tune.wav",
                     is_default_range=True))
check_cadence("B4 A4 G4 F#4 E4", "E4 F#4 G4 B4 A4 F#4", "C4", "E5", 3, 2, "--scale", "Em",
              is_default_range=True)
check_cadence("C5 Bb4 A4 G4 F4", "C4 F4 E4 F4 A4 G4", "A3", "D5", 4, 3, "--scale", "F",
              rhythms=[("q | q. e q q | q.", 4), ("q. | q q e q. | q", 3.5)], is_default_range=True)
check_cadence("G5 F5 E5 D5 C5", "G4 G4 A4 G4 C5 B4", "E4", "G5", 3, 4, rhythms=BIRTHDAY,
              is_default_range=True)
check_cadence("G4 F4 E4 D4 C4", "B4 A4 G4 A4 B4 B4", "C4", "E5", 2, 5, is_default_range=True)
check_cadence("G4 F4 E4 D4 C4", "C4 D4 E4 D4 D4", "C4", "G4", 4, 6, count=100, near_misses=100)

# Five notes can't settle a key, so Frère Jacques only ends on D if it's told to.
check_cadence("D4 C4 B3 A3 G3", "D4 E4 F#4 D4 D4", "G3", "B4", 4, 1, is_default_range=True)
check_cadence("A4 G4 F#4 E4 D4", "D4 E4 F#4 D4 D4", "B3", "B4", 4, 1, "--scale", "D",
              is_default_range=True)

# A range that grows for the cadence, down or up, keeps its clef. One that's typed has its own.
check_cadence("B3 A3 G3 F#3 E3", "B3 C4 D4 B3 B3", "E3", "G4", 4, 1, "--scale", "Em",
              is_default_range=True)
check_cadence("B3 A3 G3 F#3 E3", "B3 C4 D4 B3 B3", "E3", "G4", 4, 1, "--scale", "Em", clef="bass")
check_cadence("G4 F4 E4 D4 C4", "A3 B3 C4 A3 A3", "F3", "G4", 4, 1, clef="bass",
              is_default_range=True)

# These endings are echoes, so they're counted and bracketed.
check_cadence("G4 F4 E4 D4 C4", "C4 D4 E4 F4 G4", "A3", "C5", 4, 1, is_default_range=True)
check_cadence("G4 F4 E4 D4 C4", "D4 E4 F4 G4 A4", "B3", "D5", 2, 1, is_default_range=True,
              rhythms=[("e e e e | h", 1), ("h | e e e e", 1)])
check_cadence("G4 F4 E4 D4 C4", "C4 D4 E4 F4 G4", "A3", "C5", 4, 1, "--scale", "C", count=1,
              near_misses=0, is_default_range=True)
check_cadence("G4 F4 E4 D4 C4", "C4 D4 E4 F4 G4", "A3", "C5", 4, 1, "--scale", "C",
              learned=["higher", "upside down"], is_default_range=True,
              rhythms=[("q q q q | w", 1), ("w | q q q q", 1)])

# The most that can be asked for.
check("C4 D4 E4 G4 D4", "A3", "C5", "treble", 2, 100, ALL, "--seed", "4", near_misses=100,
      rhythms=[("e q e | h | e", 1), ("e | h | e q e", 2.5)])
check("C4 D4 E4 F4 G4", "A3", "E5", "treble", 4, 100, ALL, "--seed", "1", near_misses=100)
