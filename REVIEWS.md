# Reviews

## 2027-01-09, at df84fe5

Two small bugs, both on the instructor's screens. I found no wrong mark, lost work, panic or leak to a student.

### Bugs, worst first

1. **Searching the Marks tab for a mark finds nobody.**
   - Input: in the ticket's exercise, Ann sends 650, Bo sends 20 and Cy sends nothing. Ines opens the Marks tab, and searches for `Not sent` or `No marks`.
   - Right answer: the rows that show those words, which for `No marks` are Ann's and Bo's. The table has 25 rows to a page and no filter for marks, so that's how an instructor would ask who hasn't sent.
   - What it did: "No results", just under a tally of "2 wrong, 1 not sent". The words `missing` and `zero`, which are nowhere on the screen, do find those rows. Seen in Chromium on the built server.

2. **The Teams tab shows the email address of a student who has no namesake.**
   - Input: Ann, Bo and Cy are waiting. Ines presses the × beside Ann, or points at her name.
   - Right answer: only the name. NOTES.md says that this tab can be projected, and "shows an email address only where two students have the same name". If the address is wanted here, it's that line that's wrong.
   - What it did: it asked "Remove Ann (ann@example.com) from this exercise?", and her name has the address as its tooltip.

### For the owner to decide

I tried each of these. README.md or NOTES.md already names all but the last two.
- **A correction can change a circle that an old pair has seen.** In "Undecided", in src/earlier_data/, Ann and Bo saw circles of 50 and 100 km under an earlier build. Bo's correction to 77 is accepted, and is his circle once Cy has sent. The ticket says that this never happens, and covers exercises that are already running.
- **A corrected slip still costs the mark, and the marks don't show that it was corrected.** Ed sends 95 for 100, and corrects it to 100. The table and the spreadsheet have 95 and no marks, with no sign of the 100, so an instructor can't allow for it by hand. This goes with the open question in NOTES.md.
- **Two short teams can't be merged.** If each has two distances in and an absent third member, nobody can be moved, even to the free station with the same earthquake. Unless someone else comes, four students with right answers get no mark for the location.
- **A disabled instructor's exercise is stuck.** An admin can neither close it nor see its marks, so its students get none until that account is restored.
- **An old plan with its epicenter at a station can still be started.** That station's delay is 0, which gives the location away.
- **Freeing a station can lock a team with no warning.** In a team of four with two distances in, Ines takes D from Di just as the third arrives. The circles appear and Di can't be put back. The dialog only warns of that if the third was already in.
- **"Use again" may suggest almost the same epicenter.** On a 50 km grid with a tolerance of 5 km, the old one at (25, 25) would have got full marks in 7 of 100 suggestions, and half in 39 more.

### What I tried
- **The built server against a separate model:** 8,287 random steps in 60 exercises, with both rules, both kinds of earthquake, latecomers, freed stations and ten kills. Every refusal, delay, circle and mark agreed.
- **Callers at once:** in 199 teams, a correction raced the last distance (95 taken, 104 refused, and every circle matched), and then three members raced for the redo (one got it).
- **Strangers and repeats:** a visitor, an outsider and a student on the instructor's routes, distances out of range, an old correction repeated after a restart, and signing up with an invited address.
- **Size:** 597 students on the Teams, Marks and Maps tabs, and draws of up to 199 teams. README.md's table held, though I didn't fill its last row. The slowest draw took 1.6 s.
- **The page:** correcting from two tabs, offline, across a reload and as the circles appear; two editors of one plan; lost and late saves; a German browser; formulas and quotes in names, through to the spreadsheet; dragging off the map; and pins when zoomed in and on a phone.

## 2027-01-09, second review, at a3f7468

Two more small bugs: an unsaved plan can be lost, and a long title doesn't wrap. I found no wrong mark, loss of saved work, panic or leak to a student. The code hasn't changed since the review above, so its findings still stand.

### Bugs, worst first

1. **An unsaved plan is erased when the instructor's session ends without their signing out.**
   - Input: Ines signed in 29 days and 23 hours ago. She opens "New exercise", types a title and a briefing, and closes the tab. Two hours later she opens it again, and signs in as she's asked to. The same happens, with no wait, if she changes her password on another device meanwhile.
   - Right answer: "You typed this earlier", with her plan, as she gets if she's back within the hour. NOTES.md says that it "stays on the instructor's device until they save it, cancel or sign out", and she did none of those. If it should go, for a shared computer's sake, it's that line that's wrong.
   - What it did: it showed a fresh "Practice earthquake", and "Your last change may not have been saved before you left. Please check." Her plan was gone. Seen in a scene for the 30 days, and in Chromium on the built server for the password.

2. **A title that has no spaces runs off a phone's screen.**
   - Input: an exercise called `GEOP2010_Lab03_Erdbebenlokalisierung_Gruppe_B`, opened on a phone that's 360 px wide.
   - Right answer: the title wraps, and the page fits the screen. A title may have 80 characters.
   - What it did: the worksheet, the results and the instructor's three tabs were all 694 px wide, with the student's work in the left half. `GEOP2010_Lab03_Earthquakes` is enough to overflow 390 px. Seen in Chromium on the built server.

### For the owner to decide

I tried each of these. README.md or NOTES.md names the first three.
- **A team with three full marks can be led to no marks.** Stations at (20, 100), (60, 101) and (180, 100) are accepted, with the epicenter at (140, 125). The team sends 122.6, 84.1 and 47.2 km, of which only the second is out, by 0.6 km. At (140, 75) the page says "Right on the pin" for all three, and that's 50 km off. It takes stations that are nearly in line: none of 600 teams on Scatter's layouts had such a place.
- **A distance that's copied from another team can still get full marks.** With 20 teams, their own earthquakes and the form's usual settings, a quarter of 1,800 stations were within 1 km of the same station's distance in some other team. The copier would have to pick that team.
- **Nobody can be kept out of an exercise, or held to one place in it.** A removed student joins again with the same code, which can't be changed. Ann also joined as "Zoe" and "Yan", from ann+1@ and ann+2@, was dealt three stations and saw two different delays.
- **A disabled student is dealt into a team, with no sign of it.** Cy joins, and an admin disables him. Ines deals and starts, and her Teams tab shows him like anyone else. His team waits until she replaces him.
- **A suggested epicenter can now and then be worked out from one delay.** On the 200 km grid it's always at whole kilometers, from 50 to 150 each way. For someone who knows that, a delay usually leaves about nine places, and in 6 of 100 suggestions one station's left just one.
- **Scrolling a phone over the plan's map moves a station.** A swipe that began on an empty corner took D from (152, 89) to (186, 128), and the page didn't scroll. Only Cancel undoes it, along with every other edit.
- **No name can be changed once its account is in use.** A slip at sign-up stays in every spreadsheet, and the first admin's exercises are always "Set by Admin".

### What I tried
- **Accounts:** invitations that had expired, were disabled or were sent again by a lower role; inviting or signing up an address that's taken; a join link through sign-up; Back after signing out; and ADMIN_EMAIL set to a student's address, which adds no admin and logs why.
- **A lecture at once:** 300 students signed up, signed in and sent distances from one address, while all of them polled for changes. The slowest distance took 27 ms. The Marks tab kept its sort and page, and a worksheet caught up after a kill. A correction caused no traffic at all on a teammate's open page.
- **The data folder:** a second server on it, a changed bit and a missing file all stop the start. A log that's cut short loses its end, with a warning. A linked folder works.
- **The page, in Chromium:** twelve ways to write a number in seven languages; long and right-to-left names on a phone; plain http, with its drafts and "Copy a link"; Back with a question open; "Use again" three times; an edit left unsaved across the start; a redo asked for while a location is half typed; and the station dialog as distances arrive.
- **Not tried:** `stet deploy docker`, out/backup and the release's `--verify`, whose tools aren't on this machine. The rest of `stet release` passed.
