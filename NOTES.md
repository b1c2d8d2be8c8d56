# Notes

## Open questions about the spec
- **Where does an upside-down echo start?** On any note. Holding it to the motif's first note would often push it out of the range. A backward echo keeps the motif's own notes.
- **Can an echo wear two disguises at once,** such as backward and also higher? No. Such a copy is kept out of the melody, as are one moved lower, an unchanged one, and one in a disguise that the class hasn't learned. So the stated number is right for a pupil who would count those too.
- **Does rhythm belong to the motif?** No. The teacher types pitches, and the program chooses the rhythm.

## Rules that must always hold
1. The melody has exactly as many echoes as the page says, measured in steps on the staff.
2. Nothing else in the melody could be taken for an echo.
3. The key brackets every echo and names its disguise. Disguises that make identical notes count as one echo.
4. Every bar has the right number of beats.
5. Every note stays in the chosen range.
6. A near miss differs from an echo by exactly one note.
7. The notes between the hidden copies are singable: none is more than a third from its neighbors.
