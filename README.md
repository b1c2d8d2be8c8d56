# Find the Tune's Echoes

Makes musical search puzzles. You type a motif of five or six notes, and it hides copies in a longer melody: moved higher, turned upside down or played backward. It draws the worksheet and the answer key as SVG, and plays the tune as WAV.

Build it with `stet release -o out/echoes`. Then:

    out/echoes C4 D4 E4 G4 D4 > puzzle.svg
    out/echoes C4 D4 E4 G4 D4 --out puzzle.svg --key key.svg --sound tune.wav
    out/echoes E4 F#4 G4 B4 A4 F#4 --higher --backward --echoes 4 --near-misses 2 \
      --range D4-G5 --scale Em --meter 3/4 --seed 4 --out puzzle.svg --key key.svg

C4 is middle C. Name the disguises that the class has learned with `--higher`, `--upside-down` and `--backward`, or name none to get all three. Each run makes a new puzzle. `--help` lists the options and their defaults.

To get a puzzle again, or its key, type the line from the foot of its page after the command's name, and add the files that you want. If it takes two rows, type them as one line. A key belongs to a worksheet if they have the same line.

    out/echoes C4 D4 E4 G4 D4 --echoes 5 --near-misses 2 --scale C --meter 4/4 --seed 1 --key key.svg > puzzle.svg

The range decides the clef: bass if its middle is below middle C, and otherwise treble. So for a class that doesn't read the bass clef, give a higher `--range`, as in `G3 C4 C4 C4 G3 D4 --range G3-G4`.

A near miss is a copy with one wrong note. `--near-misses` counts those that are planted, which the key marks. More may come by chance, even with 0, and the key doesn't mark those. So every page warns of near misses.

`--echoes` takes 1 to 100, and `--near-misses` takes 0 to 100, each regardless of the other.

It exits with 2 for a request that it can't meet, and with 1 for a file that it can't save.

## Printing

A page is A4, but a long melody makes one longer page. The command then gives its length on standard error, and still exits with 0. Fewer echoes or near misses make it shorter.

To print a long page, or to print on other paper such as US Letter, don't send it straight from the browser to a printer, which may cut it across sheets:
1. Open the SVG file in Chromium, choose Print, and then "Save as PDF". Leave the margins and the scale at their defaults. The PDF has one page, of the puzzle's own size.
2. Print the PDF with "Fit to paper" or "Fit to page".

This does the first step from a shell:

    chromium --headless --print-to-pdf=puzzle.pdf puzzle.svg

The longer the page, the smaller its notes come out. Chromium can't make a PDF of a page that's over 23,119 mm long, which takes very many copies of a motif that leaps several octaves. The command makes and reports such a page like any other long one.

## Giving the motif a rhythm

These are London Bridge and Happy Birthday:

    out/echoes G4 A4 G4 F4 E4 F4 --rhythm q.,e,q,q,q,q > puzzle.svg
    out/echoes G4 G4 A4 G4 C5 B4 --rhythm "e e q q q h" --meter 3/4 --first-beat 3 > puzzle.svg

`--rhythm` takes a length for each note: `e` (eighth), `q` (quarter), `q.`, `h` (half), `h.` or `w` (whole), where a dot makes a dotted note. Separate them with commas, or with spaces inside quotes. There are no ties, so no note may cross a bar line.

`--first-beat` is the beat on which the motif begins, for a tune with an upbeat. It runs from 1, the default, to the number of beats in a bar, and needs `--rhythm`.

A higher or upside-down echo then has the motif's lengths, and begins on the same beat. A backward one is the mirror image, which ends as far before a bar line as the motif begins after one. So Happy Birthday, `e e | q q q | h` from beat 3, becomes `h | q q q | e e` from beat 2. A planted near miss has the rhythm of the echo that it spoils. The rhythm is only a clue, and echoes are still counted by steps on the staff.

Without `--rhythm`, the motif is just pitches, and each echo gets a rhythm of its own.

## Walking down to home

    out/echoes C4 D4 E4 G4 D4 --cadence > puzzle.svg

With `--cadence`, the melody ends on sol, fa, mi, re, do: five notes down the scale to its home note, which is G F E D C in C major. They get easy rhythms, the last fills its bar, and the pages don't label them.

Five or six notes can't settle a key. Without `--scale`, the program takes the simplest major scale that fits, which may not be the tune's own: Frère Jacques in D, `D4 E4 F#4 D4 D4`, ends on G unless you add `--scale D`. So with `--cadence` and without `--scale`, the command names the scale that it chose on standard error, and still exits with 0.

If the default range can't hold the ending, it grows at one end by the fewest steps, downward in a tie. The foot of the page shows the range that was used, but the clef follows the range as it was before it grew. A `--range` that can't hold the ending is refused.

If the motif is itself five notes of a scale, the ending has its shape. For `C4 D4 E4 F4 G4` it's an upside-down echo, so it's the last of the stated number, and the key brackets it. Where it can't be an echo, the request is refused. That happens if the class hasn't learned the disguise, if the ending would be an unchanged or lower copy, as for `G4 F4 E4 D4 C4`, or if `--rhythm` would keep its last note from filling a bar.

## How sure it is

The proofs are about the notes, their lengths and the key's marks. They stop before those become ink or sound, and they don't say that a melody is found, or that the program can't panic. They also cover one stage at a time: reading the options, making the puzzle and marking the key. That the command passes each stage's work on unchanged is only tested.

**Proved:**
- Every bar of the melody has the right number of beats, and every note has a place in a bar. With a rhythm, that's because each line is checked on every run.
- A run of notes is recognized as an echo just when it fits a learned disguise, in steps on the staff.
- The search for a disguise's copies finds every one that fits the range, and no other.
- The key has one mark for each echo and each planted near miss, and no others. Every echo's mark reaches the code that draws it, and the worksheet draws no marks.
- An echo's label names each learned disguise that fits it. A near miss's mark points to its wrong note, and says backward if its rhythm is mirrored. That the labels have the right numbers, and never name a wrong disguise, is only tested.
- The counts and the disguises are the ones that you gave. There's a rhythm only if you gave `--rhythm`, a cadence only if you gave `--cadence`, and neither is dropped.
- A rhythm that's accepted has a length for each note, begins inside a bar and has no note across a bar line. `--first-beat` alone is refused.
- The default range is worked out to hold the motif, and to be at least an octave. Widening it for a cadence adds the fewest steps, downward in a tie. That the puzzle then gets exactly that range is only tested.
- With `--cadence`, the default range always has room for the ending, and a `--range` is refused as having no room for it just when that's true.
- Adding `--cadence` to any options, or taking it away, never changes which clef is chosen. That it's the right one for the range is only tested.
- No melody is begun with a count outside its limits, and no file is saved until a puzzle has been made.

**Checked on every run,** before anything is written. It's proved that a puzzle passes the check only if all of these hold:
- The melody has exactly the stated number of echoes. Disguises that make identical notes count as one.
- No other run of notes has the motif's shape, at any height, either way up or in either direction.
- Every note is in the range.
- It has as many planted near misses as were asked for, and each differs from an echo by one note.
- There are at least two notes between any two echoes or planted near misses, so none overlap and none is counted twice.
- The gaps are singable: no move is wider than a third, except within an echo or a planted near miss.
- With a rhythm, each echo and planted near miss has the motif's lengths and place in the bar, mirrored if the key calls it backward.
- With `--cadence`, the last five notes go down by step to the home note, and the last is a bar long.

**Only tested:**
- That a melody is found. For every motif in a range of two or three notes, with one disguise and the default counts, a model says whether it has to be refused. With several disguises, only examples are tried there. In wider ranges, generated motifs are tried, and ones with wide leaps whose shape overlaps itself.
- That every rhythm can be set in lines, with easy notes in between and no more crowding than without a rhythm, and that nine seeds in ten fit A4 for the two tunes above.
- That the disguises take turns, that each echo and near miss stays on one line, and that the melody begins and ends at home.
- That a melody with a cadence is found, that a scale that was chosen for it is named, and what happens when the ending has the motif's shape.
- That the notes, the range, the scale, the meter, the rhythm and its first beat are the ones that you typed.
- Which note is a scale's home. Everything that's proved or checked about the cadence relies on that.
- That every valid count and rhythm is accepted, and each refusal's message and exit code.
- That the line at the foot makes the same pages and sound again.
- That every page has the warning and the seed, that the legend's words fit just the echoes, and that only the key has the note on near misses that come by chance.
- That a seed gives the same melody, marks and sound as in earlier versions, and the pages that were last recorded, for a few requests, and that two of the longest melodies fit in a WAV file.
- That every page gives its own size, and that a long one is reported. test/printing.py prints pages of up to 6 m with Chromium, and is skipped if that isn't installed.
- Saving the files: that the worksheet, the key and the sound each go where you asked, and that no output replaces another or runs into it.
- The drawing and the sound, including that every mark shows over the right notes. test/solve.py reads the finished pages from the shapes of their ink: the clef, the key signature, each note's pitch and length, the beams and bar lines, and the key's brackets, labels and rings. It solves the worksheet, and compares the key and the sound with that. It doesn't measure letters, apart from estimates at the foot of the key, including the line to type, and under a motif that has a rhythm, so elsewhere it wouldn't notice words that run into each other. It needs Python 3.10 or later.
