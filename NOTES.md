# Notes

## Open questions about the spec
- What should happen to a page that's over 23,119 mm long? Chromium can't make a PDF of that size, and fails. `C0 C0 C0 D0 B9 B9 --upside-down --range C0-B9 --echoes 100 --near-misses 100` makes one. For now it gives its true size and is reported like any long page, since it would be unreadable if it were fitted to a sheet.

## Rules that must always hold
1. The melody has exactly as many echoes as the page says, measured in steps on the staff.
2. Nothing else in the melody could be taken for an echo, or fits the legend's words for one.
3. The key brackets every echo and names its disguise. Disguises that make identical notes count as one echo.
4. Every bar has the right number of beats.
5. Every note stays in the chosen range.
6. A near miss differs from an echo by exactly one note. There are at least two notes between any two echoes or near misses that the key marks.
7. The notes between the hidden copies are singable: none is more than a third from its neighbors.
8. Every page warns of near misses, and the line at its foot makes the same worksheet, key and sound again.
9. A count over its limit of 100 is refused, and nothing is written.
10. Within the limits, the same options and seed give the same melody, marks and sound as they did in earlier versions. Their pages change only as the owner asks.
11. With a rhythm, every echo and planted near miss has the motif's lengths and its place in the bar, mirrored if it's backward.
12. With `--cadence`, the melody ends by walking down five notes to home, on both pages and in the sound. Without it, the same options and seed give the same melody, marks and sound as before there was such an option.
13. `--cadence` never changes the clef.

## Other rules
- An upside-down echo may start on any note. A backward echo keeps the motif's own notes.
- Disguises aren't combined. A copy that wears two at once is kept out of the melody, as are one moved lower, an unchanged one, and one in a disguise that the class hasn't learned.
- Without `--rhythm`, the motif has no rhythm of its own, and the program chooses one for each echo.
- An echo that the key calls both backward and something else takes the backward rhythm, and a near miss of it is labeled backward. If the class hasn't learned backward, no copy is mirrored.
- Rhythm never decides what's an echo. No other run has the motif's shape, whatever its rhythm, but one may have its rhythm.
- The notes in between have easy rhythms, with no rests or ties. With a rhythm, each gap has enough notes to finish a bar, fill another and lead up to the next copy, so an awkward rhythm makes a longer melody.
- With a rhythm, a line holds any number of bars. Its notes are no more crowded than they can be without one.
- With a rhythm, both pages draw the motif in it, with the time signature and bar lines, and say that the rhythm is a clue. The motif's notes are evenly spaced, and no bar line closes a last bar that's incomplete.
- Two eighths are beamed only if they fill one beat. Any other eighth has a flag.
- The learned disguises take turns, so each appears if there are enough echoes.
- An echo or a near miss that was planted stays on one line.
- A near miss has one note moved by a step or two. Those that come by chance aren't repaired or marked, since some motifs can't avoid them. The foot of the key says that they aren't marked, and the worksheet doesn't.
- A motif that reads the same backward is its own backward echo, so there an unchanged copy does count.
- The motif has to fit in the range, and so does each learned disguise. The default range runs from two steps below the motif to three above, and is at least an octave, within C0 to B9. If `--cadence` needs more, it grows at one end by the fewest steps, downward in a tie, and still within C0 to B9. A `--range` that can't hold the ending is refused for that, whatever else it can't hold.
- In a range of up to three notes, some motifs can't avoid accidental copies. In a range of three, those repeat one note and have a step at one end, as `C4 C4 C4 C4 D4` does. The program gives up after 200 drafts, and asks for a wider range.
- Some of those motifs fit only if their copies come in a certain order. A range of three notes gets no complete search, so with more echoes or near misses than the default, that order may be missed, for some seeds or for all. `D4 D4 D4 D4 C4 --range C4-E4` is refused for some seeds with 9 echoes, and for nearly all with 15.
- The staff has a key signature and no other accidentals. So the motif and the range's ends have to be spelled as in one major or natural minor scale, and `A4 G#4 A4 B4 C5` is refused.
- The melody begins and ends on the scale's home note, if the range has one. Each line ends on a note that fills its bar.
- With `--cadence`, the ending is in the octave whose home note is nearest to the end of the last hidden copy, and at least two notes come between them. It has easy rhythms and no label, unless it's an echo.
- If the motif is itself five notes of a scale, up or down, the ending has the motif's shape, and rules 1 to 3 apply to it:
  - If it can be an echo, it's the last of the stated number, and the key brackets it like any other. With `--rhythm` it has an echo's rhythm (rule 11), whose last note has to fill its bar.
  - If it can't in any octave of the range, the request is refused, naming `--cadence`. The default range doesn't grow to avoid that.
- The page is A4, which holds about eight echoes and near misses in 3/4, and twelve in 4/4. With a rhythm, that depends on its lengths. A longer melody makes one longer page, and never a second sheet.
- The line at the foot always gives the counts, the scale and the meter. It leaves out the disguises if the class has learned all three, and the range if the default gives the same range and clef. It wraps between options, onto two rows at most, and never makes the page longer.
- The sound is the motif, in its rhythm or else in quarter notes, a rest and then the melody, at 90 beats a minute.
- The worksheet is written first, then the key, then the sound. If one fails, the earlier ones stay.
- A notice on standard error comes as soon as the worksheet is written, even if the key or the sound then fails. A page is longer than A4 if it's 298 mm or more.
- No two of them may go to the same file or pipe, and a printed worksheet counts. That's refused before anything is written, or if the file is new, as soon as one of them has been saved there. They may share a terminal or /dev/null.
