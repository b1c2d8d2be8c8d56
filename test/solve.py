#!/usr/bin/env python3
"""Solves the built program's worksheets from where the notes are drawn, and compares the key and
the sound with that. It runs in an empty folder."""
import math
import os
import re
import struct
import subprocess
import wave
import xml.etree.ElementTree as xml

import ink

SVG = "{http://www.w3.org/2000/svg}"
TREBLE, BASS = "B4", "D3"  # The note on each clef's middle line.
EIGHTHS = dict(eighth=1, quarter=2, dotted_quarter=3, half=4, dotted_half=6, whole=8)
ALL = ["higher", "upside down", "backward"]


def step(name):
    return 7 * int(name[-1]) + "CDEFGAB".index(name[0])


def moves(notes):
    return [b - a for a, b in zip(notes, notes[1:])]


def of_class(parent, name):
    return [each for each in parent.iter() if each.get("class", "").split()[:1] == [name]]


def heads(line, clef):
    """Returns each note's x, step and length in eighths."""
    found = []
    for note in of_class(line, "note"):
        x, y = map(int, re.findall(r"-?\d+", note.get("transform")))
        found.append((x, step(clef) - y // 5, EIGHTHS[note.get("class").split()[1]]))
    return found


def solve(notes, motif):
    """Returns the names of the disguises at each place that has the motif's shape."""
    up, down = moves(motif), [-move for move in moves(motif)]
    answers = {}
    for start in range(len(notes) - len(motif) + 1):
        run = notes[start:start + len(motif)]
        if moves(run) in (up, down, up[::-1], down[::-1]):
            fits = [moves(run) == up and run[0] > motif[0], moves(run) == down, run == motif[::-1]]
            answers[start] = [name for name, does_fit in zip(ALL, fits) if does_fit]
    return answers


def read_brackets(lines, clef, size):
    answers, first = {}, 0
    for line in lines:
        xs = [x for x, _, _ in heads(line, clef)]
        for echo in of_class(line, "echo"):
            left, _, _, right, _ = map(int, re.findall(r"-?\d+", echo.find(SVG + "path").get("d")))
            inside = [at for at, x in enumerate(xs) if left < x < right]
            assert len(inside) == size and first + inside[0] not in answers
            label = " ".join(text.text for text in echo.iter(SVG + "text"))
            answers[first + inside[0]] = [name for name in ALL if name in label]
        first += len(xs)
    return answers


def check(typed, low, high, clef, beats, count, learned, *options):
    """Makes a puzzle and checks it, and returns the steps and lengths of its melody."""
    flags = ["--" + name.replace(" ", "-") for name in learned]
    subprocess.run(
        [os.environ["PROGRAM"], typed, "--range", f"{low}-{high}", "--meter", f"{beats}/4",
         "--echoes", str(count), "--out", "page.svg", "--key", "key.svg", *flags, *options],
        check=True)
    ink.read("page.svg"), ink.read("key.svg")  # All of the ink is on the page, in separate staves.
    page, key = xml.parse("page.svg").getroot(), xml.parse("key.svg").getroot()
    motif = [note for _, note, _ in heads(of_class(page, "motif")[0], clef)]
    assert motif == [step(name) for name in typed.split()]
    assert f"exactly {count:,} echo" in "".join(page.itertext())

    melody = []
    for line in of_class(page, "line"):
        drawn = heads(line, clef)
        ends = [0] + [int(bar.get("x1")) for bar in of_class(line, "bar")]
        for left, right in zip(ends, ends[1:]):
            assert sum(length for x, _, length in drawn if left < x < right) == 2 * beats
        assert drawn[-1][0] < ends[-1] and min(moves([x for x, _, _ in drawn])) >= 15
        melody += drawn
    notes = [note for _, note, _ in melody]
    assert step(low) <= min(notes) and max(notes) <= step(high)

    answers = {start: [name for name in names if name in learned]
               for start, names in solve(notes, motif).items()}
    assert len(answers) == count and all(answers.values())
    key_lines = of_class(key, "line")
    assert melody == [head for line in key_lines for head in heads(line, clef)]
    assert read_brackets(key_lines, clef, len(motif)) == answers
    return [(note, length) for _, note, length in melody]


def strength(samples, key_number):
    turn = 2 * math.pi * 440 * 2 ** ((key_number - 69) / 12) / 44100
    return abs(sum(sample * complex(math.cos(turn * at), math.sin(turn * at))
                   for at, sample in enumerate(samples)))


def check_sound():
    typed = "G4 F#4 D4 E4 B4"
    melody = check(typed, "D4", "E5", TREBLE, 3, 2, ALL, "--sound", "tune.wav", "--seed", "1")
    g_major = [0, 2, 4, 6, 7, 9, 11]
    with wave.open("tune.wav") as sound:
        assert sound.getparams()[:3] == (1, 2, 44100)
        for note, length in [(step(name), 2) for name in typed.split()] + [(None, 6)] + melody:
            samples = struct.unpack(f"<{length * 14700}h", sound.readframes(length * 14700))
            if note is None:
                assert not any(samples)
                continue
            heard = max(range(60, 80), key=lambda number: strength(samples[:3000], number))
            assert heard == 12 * (note // 7 + 1) + g_major[note % 7]
        assert sound.readframes(1) == b""


for number in range(10):
    seed = ["--seed", str(number)]
    check("C4 D4 E4 G4 D4", "C4", "E5", TREBLE, 4, 5, ALL, *seed)
    check("Eb3 F3 G3 Ab3 Bb3", "Bb2", "C4", BASS, 2, 7, ALL, *seed)  # Backward is upside down.
    check("E4 G4 C5 C5 G4 E4", "E4", "C5", TREBLE, 3, 3, ["backward"], *seed)  # A palindrome.
    check("A4 A4 A4 A4 A4", "G4", "B4", TREBLE, 4, 4, ["higher", "upside down"], *seed)
    check("C#4 D#4 E#4 D#4 B#4 A#4", "C#4", "C#5", TREBLE, 2, 9, ["upside down"], *seed)
    check("C0 B9 C0 D5 A9", "C0", "B9", TREBLE, 3, 1, ["upside down", "backward"], *seed)
check_sound()

# There's no limit on the size. This one is some hundreds of pages long.
check("C4 D4 E4 F4 G4", "A3", "E5", TREBLE, 4, 2000, ALL, "--near-misses", "2000", "--seed", "1")
