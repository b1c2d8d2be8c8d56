# Find the Tune's Echoes

This command makes musical search puzzles for a music class. You type a motif of five or six notes, and it hides copies of them in a longer melody. Each copy, or *echo*, wears a disguise: it's moved higher, turned upside down or played backward. The pupils have to find the echoes and name their disguises.

The command draws the worksheet and its answer key as SVG pages, and can save the tune as a WAV file.

## Making a worksheet and its key

In this folder, build the command, and then give it a motif. C4 is middle C.

    stet release -o out/echoes
    out/echoes C4 D4 E4 G4 D4 --out puzzle.svg --key key.svg

Open the two files in a browser. puzzle.svg is the worksheet, which hides five echoes. key.svg is the same page, with each echo bracketed and its disguise named. Each run makes a new puzzle.

These options change it, and `--help` lists them all with their defaults:
- `--higher`, `--upside-down` and `--backward` name the disguises that the class has learned. If you name none, you get all three.
- `--echoes` says how many echoes to hide, from 1 to 100.
- `--near-misses` says how many copies with one wrong note to plant, from 0 to 100, however many echoes there are. The key marks those. More may come by chance, even with 0, and the key doesn't mark them, so every page warns of near misses.
- `--range` sets the lowest and highest notes, and they decide the clef: bass if the middle of the range is below middle C, and otherwise treble. So for a class that doesn't read the bass clef, give a higher range, as in `G3 C4 C4 C4 G3 D4 --range G3-G4`.
- `--scale` sets the key signature and the home note, and `--meter` is 2/4, 3/4 or 4/4.
- `--sound` saves the tune. Without `--out`, the worksheet goes to standard output.

This example uses most of them:

    out/echoes E4 F#4 G4 B4 A4 F#4 --higher --backward --echoes 4 --near-misses 2 \
      --range D4-G5 --scale Em --meter 3/4 --out puzzle.svg --key key.svg --sound tune.wav

The command exits with 2 for a request that it can't meet, and with 1 for a file that it can't save.

## Making a puzzle again

To get a puzzle again, or its key, type the line from the foot of its page after the command's name, and add the files that you want. If it takes two rows, type them as one line. A key belongs to a worksheet if they have the same line.

    out/echoes C4 D4 E4 G4 D4 --echoes 5 --near-misses 2 --scale C --meter 4/4 --seed 1 --key key.svg > puzzle.svg

## Printing

A page is A4, but a long melody makes one longer page. The command then gives its length on standard error, and still exits with 0. Fewer echoes or near misses make it shorter.

To print a long page, or to print on other paper such as US Letter, don't send it straight from the browser to a printer, which may cut it across sheets:
1. Open the SVG file in Chromium, choose Print, and then "Save as PDF". Leave the margins and the scale at their defaults. The PDF has one page, of the puzzle's own size.
2. Print the PDF with "Fit to paper" or "Fit to page".

This does the first step from a shell:

    chromium --headless --print-to-pdf=puzzle.pdf puzzle.svg

The longer the page, the smaller its notes come out. Chromium can't make a PDF of a page that's over 23,119 mm long, which takes very many copies of a motif that leaps several octaves. The command makes and reports such a page like any other long one.

## Giving the motif a rhythm

These are London Bridge and Happy Birthday:

    out/echoes G4 A4 G4 F4 E4 F4 --rhythm q.,e,q,q,q,q > puzzle.svg
    out/echoes G4 G4 A4 G4 C5 B4 --rhythm "e e q q q h" --meter 3/4 --first-beat 3 > puzzle.svg

`--rhythm` takes a length for each note: `e` (eighth), `q` (quarter), `q.`, `h` (half), `h.` or `w` (whole), where a dot makes a dotted note. Separate them with commas, or with spaces inside quotes. There are no ties, so no note may cross a bar line.

`--first-beat` is the beat on which the motif begins, for a tune with an upbeat. It runs from 1, the default, to the number of beats in a bar, and needs `--rhythm`.

A higher or upside-down echo then has the motif's lengths, and begins on the same beat. A backward one is the mirror image, which ends as far before a bar line as the motif begins after one. So Happy Birthday, `e e | q q q | h` from beat 3, becomes `h | q q q | e e` from beat 2. A planted near miss has the rhythm of the echo that it spoils. The rhythm is only a clue, and echoes are still counted by steps on the staff.

Without `--rhythm`, the motif is just pitches, and each echo gets a rhythm of its own.

## Walking down to home

    out/echoes C4 D4 E4 G4 D4 --cadence > puzzle.svg

With `--cadence`, the melody ends on sol, fa, mi, re, do: five notes down the scale to its home note, which is G F E D C in C major. They get easy rhythms, the last fills its bar, and the pages don't label them.

Five or six notes can't settle a key. Without `--scale`, the program takes the simplest major scale that fits, which may not be the tune's own: Frère Jacques in D, `D4 E4 F#4 D4 D4`, ends on G unless you add `--scale D`. So with `--cadence` and without `--scale`, the command names the scale that it chose on standard error, and still exits with 0.

If the default range can't hold the ending, it grows at one end by the fewest steps, downward in a tie. The foot of the page shows the range that was used, but the clef follows the range as it was before it grew. A `--range` that can't hold the ending is refused.

If the motif is itself five notes of a scale, the ending has its shape. For `C4 D4 E4 F4 G4` it's an upside-down echo, so it's the last of the stated number, and the key brackets it. Where it can't be an echo, the request is refused. That happens if the class hasn't learned the disguise, if the ending would be an unchanged or lower copy, as for `G4 F4 E4 D4 C4`, or if `--rhythm` would keep its last note from filling a bar.

## How sure it is

The proofs are about the notes, their lengths and the key's marks, and they stop before those become ink or sound. They cover one stage at a time: reading the options, making the puzzle and marking the key. They don't say that a melody is found, or that the program can't panic.

**These rules are checked on every run,** before anything is written. It's proved that no puzzle passes the check if it breaks one.
- The melody has exactly the stated number of echoes, counted in steps on the staff, and nothing else in it has the motif's shape.
- It has as many planted near misses as you asked for, and each differs from an echo by one note.
- Every note is in the range. At least two notes come between any two echoes or planted near misses, and no move outside them is wider than a third.
- With a rhythm, every bar has the right number of beats. Each echo and planted near miss has the motif's lengths and place in the bar, mirrored if it's backward.
- With `--cadence`, the last five notes go down by step to the home note, which is a bar long.

**These are proved:**
- Without a rhythm, every bar has the right number of beats.
- The key has one mark for each echo and planted near miss, and no others, and the worksheet has none. An echo's label names each learned disguise that fits it, and a near miss's mark points to its wrong note.
- The counts and the disguises are the ones that you gave, and a rhythm or a cadence is never dropped or added. A rhythm that's accepted has a length for each note, and no note across a bar line.
- `--cadence` never changes which clef is chosen. The default range always has room for the ending, and a `--range` is refused for lack of that room just when it has none.

**These are only tested:**
- A melody is found, and can be set in lines. In a range of two or three notes, every motif is tried with one disguise and the default counts, but only examples are tried with several.
- The notes, the range, the scale, the meter and the rhythm are the ones that you typed, or the defaults. The scale has the right home note, which all of the above about the cadence relies on, and the clef suits the range.
- The disguises take turns, each copy stays on one line, and the melody begins and ends at home. The key's labels have the right numbers, and name no wrong disguise.
- The pages and the sound show the puzzle that was made, and the legend's words fit just the echoes. test/solve.py reads the pages from their ink, solves the worksheet, and compares the key and the sound with that. It only estimates the width of words, at the foot and under a motif that has a rhythm, so elsewhere it wouldn't notice words that run together.
- The line at the foot makes the same files again, and a few recorded seeds give the same melody, marks and sound as in earlier versions.
- The command passes each stage's work on unchanged, and each file goes where you asked without replacing another output. Valid requests are accepted, and the refusals, notices and exit codes are right.
- A page prints at its own size, which test/printing.py tries up to 6 m. That test is skipped if Chromium isn't installed.

To run the proofs and the tests, use `stet prove --thorough` and `stet test --thorough --scripts`. The scripts need Python 3.10 or later.
