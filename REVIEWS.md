# Reviews

## 2027-01-09, at df84fe5

Two small bugs, both on the instructor's screens. I found no wrong mark, lost work, panic or leak to a student.

### Bugs, worst first

1. **Searching the Marks tab for a mark finds nobody.**
   - Input: in the ticket's exercise, Ann sends 650, Bo sends 20 and Cy sends nothing. Ines opens the Marks tab, and searches for `Not sent` or `No marks`.
   - Right answer: the rows that show those words, which for `No marks` are Ann's and Bo's. The table has 25 rows to a page and no filter for marks, so that's how an instructor would ask who hasn't sent.
   - What it did: "No results", just under a tally of "2 wrong, 1 not sent". The words `missing` and `zero`, which are nowhere on the screen, do find those rows. Seen in Chromium on the built server.

2. **The Teams tab shows the email address of a student who has no namesake.**
   - Input: Ann, Bo and Cy are waiting. Ines presses the × beside Ann, or points at her name.
   - Right answer: only the name. NOTES.md says that this tab can be projected, and "shows an email address only where two students have the same name". If the address is wanted here, it's that line that's wrong.
   - What it did: it asked "Remove Ann (ann@example.com) from this exercise?", and her name has the address as its tooltip.

### For the owner to decide

I tried each of these. README.md or NOTES.md already names all but the last two.
- **A correction can change a circle that an old pair has seen.** In "Undecided", in src/earlier_data/, Ann and Bo saw circles of 50 and 100 km under an earlier build. Bo's correction to 77 is accepted, and is his circle once Cy has sent. The ticket says that this never happens, and covers exercises that are already running.
- **A corrected slip still costs the mark, and the marks don't show that it was corrected.** Ed sends 95 for 100, and corrects it to 100. The table and the spreadsheet have 95 and no marks, with no sign of the 100, so an instructor can't allow for it by hand. This goes with the open question in NOTES.md.
- **Two short teams can't be merged.** If each has two distances in and an absent third member, nobody can be moved, even to the free station with the same earthquake. Unless someone else comes, four students with right answers get no mark for the location.
- **A disabled instructor's exercise is stuck.** An admin can neither close it nor see its marks, so its students get none until that account is restored.
- **An old plan with its epicenter at a station can still be started.** That station's delay is 0, which gives the location away.
- **Freeing a station can lock a team with no warning.** In a team of four with two distances in, Ines takes D from Di just as the third arrives. The circles appear and Di can't be put back. The dialog only warns of that if the third was already in.
- **"Use again" may suggest almost the same epicenter.** On a 50 km grid with a tolerance of 5 km, the old one at (25, 25) would have got full marks in 7 of 100 suggestions, and half in 39 more.

### What I tried
- **The built server against a separate model:** 8,287 random steps in 60 exercises, with both rules, both kinds of earthquake, latecomers, freed stations and ten kills. Every refusal, delay, circle and mark agreed.
- **Callers at once:** in 199 teams, a correction raced the last distance (95 taken, 104 refused, and every circle matched), and then three members raced for the redo (one got it).
- **Strangers and repeats:** a visitor, an outsider and a student on the instructor's routes, distances out of range, an old correction repeated after a restart, and signing up with an invited address.
- **Size:** 597 students on the Teams, Marks and Maps tabs, and draws of up to 199 teams. README.md's table held, though I didn't fill its last row. The slowest draw took 1.6 s.
- **The page:** correcting from two tabs, offline, across a reload and as the circles appear; two editors of one plan; lost and late saves; a German browser; formulas and quotes in names, through to the spreadsheet; dragging off the map; and pins when zoomed in and on a phone.
