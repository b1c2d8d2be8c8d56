# Notes

## Rules that must always hold
1. The melody has exactly as many echoes as the page says, measured in steps on the staff. Nothing else in it could be taken for an echo, or fits the legend's words for one, whatever its rhythm.
2. The key brackets every echo and names its disguise. Disguises that make identical notes count as one echo.
3. Every bar has the right number of beats.
4. Every note stays in the chosen range.
5. A near miss differs from an echo by exactly one note, and every page warns of near misses.
6. There are at least two notes between any two echoes or near misses that the key marks. The notes in between are singable: none is more than a third from its neighbors.
7. With a rhythm, every echo and planted near miss has the motif's lengths and its place in the bar, mirrored if it's backward.
8. With `--cadence`, the melody ends by walking down five notes to home, on both pages and in the sound. That option never changes the clef.
9. A count over its limit of 100 is refused, and nothing is written.
10. The line at the foot of a page makes the same worksheet, key and sound again. The same options and seed also give the same melody, marks and sound as they did in earlier versions, and their pages change only as the owner asks.

## Other rules

### Echoes and near misses
- An upside-down echo may start on any note. A backward echo keeps the motif's own notes.
- Disguises aren't combined. A copy that wears two at once is kept out of the melody, as are one moved lower, one in a disguise that the class hasn't learned, and an unchanged one. But a motif that reads the same backward is its own backward echo, so there an unchanged copy does count.
- The learned disguises take turns, so each appears if there are enough echoes.
- A planted near miss has one note moved by a step or two. Those that come by chance aren't repaired, since some motifs can't avoid them. The foot of the key says that they aren't marked, and the worksheet doesn't.

### The range and the scale
- The motif has to fit in the range, and so does each learned disguise.
- The default range runs from two steps below the motif to three above, and is at least an octave. It stays within C0 to B9, even when it grows for a cadence.
- In a range of up to three notes, some motifs can't avoid accidental copies. In a range of three, those repeat one note and have a step at one end, as `C4 C4 C4 C4 D4` does. The program gives up after 200 drafts, and asks for a wider range.
- Some of those motifs fit only if their copies come in a certain order. A range of three notes gets no complete search, so with more echoes or near misses than the default, that order may be missed, for some seeds or for all. `D4 D4 D4 D4 C4 --range C4-E4` is refused for some seeds with 9 echoes, and for nearly all with 15.
- The staff has a key signature and no other accidentals. So the motif and the range's ends have to be spelled as in one major or natural minor scale, and `A4 G#4 A4 B4 C5` is refused.
- The melody begins and ends on the scale's home note, if the range has one.

### Rhythm
- An echo that the key calls both backward and something else takes the backward rhythm, and a near miss of it is labeled backward. If the class hasn't learned backward, no copy is mirrored.
- The notes in between have easy rhythms, with no rests or ties, and may have the motif's by chance. With a rhythm, each gap has enough notes to finish a bar, fill another and lead up to the next copy, so an awkward rhythm makes a longer melody.

### The cadence
- The ending is in the octave whose home note is nearest to the end of the last hidden copy, and at least two notes come between them.
- A `--range` that can't hold the ending is refused for that, whatever else it can't hold.
- An ending that's an echo follows rule 7 too. One that has the motif's shape is refused, naming `--cadence`, only if it can't be an echo in any octave of the range. The default range doesn't grow to avoid that.

### The pages
- Each line ends on a note that fills its bar, and an echo or a planted near miss stays on one line. With a rhythm, a line holds any number of bars, and its notes are no more crowded than they can be without one.
- With a rhythm, both pages draw the motif in it, with the time signature and bar lines, and say that the rhythm is a clue. The motif's notes are evenly spaced, and no bar line closes a last bar that's incomplete.
- Two eighths are beamed only if they fill one beat. Any other eighth has a flag.
- A4 holds about eight echoes and near misses in 3/4, and twelve in 4/4. With a rhythm, that depends on its lengths. A page is longer than A4 if it's 298 mm or more.
- The line at the foot always gives the counts, the scale and the meter. It leaves out the disguises if the class has learned all three, and the range if the default gives the same range and clef. It wraps between options, onto two rows at most, and never makes the page longer.

### The sound and the files
- The sound is the motif, in its rhythm or else in quarter notes, a rest and then the melody, at 90 beats a minute.
- The worksheet is written first, then any notices on standard error, then the key, then the sound. If one fails, what came before it stays.
- No two outputs may go to the same file or pipe, and a printed worksheet counts. That's refused before anything is written, or if the file is new, as soon as one of them has been saved there. They may share a terminal or /dev/null.
