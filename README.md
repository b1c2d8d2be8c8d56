# Find the Tune's Echoes

Makes musical search puzzles. You type a motif of five or six notes, and it hides copies in a longer melody: moved higher, turned upside down or played backward. It draws the worksheet and the answer key as SVG, and plays the tune as WAV.

Build it with `stet release -o out/echoes`. Then:

    out/echoes C4 D4 E4 G4 D4 > puzzle.svg
    out/echoes C4 D4 E4 G4 D4 --out puzzle.svg --key key.svg --sound tune.wav
    out/echoes E4 F#4 G4 B4 A4 F#4 --higher --backward --echoes 4 --near-misses 2 \
      --range D4-G5 --scale Em --meter 3/4 --seed 4 --out puzzle.svg --key key.svg

C4 is middle C. Name the disguises that the class has learned with `--higher`, `--upside-down` and `--backward`, or name none to get all three. Each run makes a new puzzle. To get one again, or its key, give the same options with the `--seed` from the foot of its page. `--help` lists the options and their defaults.

It exits with 2 for a request that it can't meet, and with 1 for a file that it can't save.

## How sure it is

**Proved:**
- Every bar of the melody has the right number of beats, and the bars have a place for each note.
- The code that recognizes an echo agrees with the definition of each disguise, in steps on the staff.

**Checked on every run,** before anything is written. It's proved that no puzzle gets past the check unless:
- The melody has exactly the stated number of echoes. Disguises that make identical notes count as one.
- No other run of notes has the motif's shape, at any height, either way up or in either direction.
- Every note is in the range.
- It has the near misses that were asked for, and each differs from an echo by one note.

**Only tested:** that a melody is found at all, that the gaps are singable, reading the options, the drawing, the key's brackets and names, and the sound. test/solve.py solves the finished pages from where their notes are drawn, and compares the key and the sound with that.
