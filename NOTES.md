# Notes

## Rules that must always hold

### Who may see and do what
- A **visitor** can only sign in or create an account, which makes them a student.
- A **student** joins an exercise with its code. They see its grid, stations and rule, their own delay, and their own team. They see their teammates' circles, but never a teammate's delay or marks, or another team's work.
- An **instructor** sets exercises, forms their teams, starts and closes them, and sees all the work in them. Another instructor's exercise is as closed to them as it is to a stranger.
- An **admin** is an instructor who can also give out roles. Only an admin can disable or enable an account.
- The Teams tab shows an email address only where two students have the same name. That includes its tooltips, labels and questions.

### From the brief
- Each team member has one station, and each of a team's stations has one owner.
- Only a station's owner can enter its distance.
- Nobody sees a teammate's circle until all of the team's distances are in, or the exercise has closed.
- A team can't ask for a redo or name a location until all of its distances are in, and only its members can do either.
- A team gets one redo, even if two members ask at once.
- A first distance is never changed or removed, and it's the one that's marked, even after a correction.
- A student's calculation is marked separately from their team's location.
- No student sees the true location, or a mark, until the instructor closes the exercise.

### Where each team has its own earthquake
- Naming one team's epicenter gets no marks for any other.
- Once drawn, a team's earthquake never changes, and all of its delays and marks come from that one.
- No student is sent their team's epicenter before the close, or another team's own at any time. Nor are they ever sent the star or the spread.
- A team's epicenter is within the spread of the star, and is a place that would be accepted as the plan's epicenter. It can't be worked out from the exercise's code, its address or the team's number.

### Corrections
- Nobody can correct someone else's distance.
- A correction never changes a circle that the team has seen. It's in the circles from the moment that they appear, or it's refused.
- A student is never sent a distance that a teammate has corrected away, or told that there was a correction.

### So that those mean something
- Only an exercise's own instructor can change it, or say who has which station.
- While an exercise runs, no team begins to compare circles with fewer than three distances.
- Three correct circles never meet at a place that would get no marks.
- No plan is saved in which a station's position would get full marks for the location.
- "Use again" never offers an epicenter for which the old one would earn marks, without saying so.
- Nobody takes part in an exercise that they set.
- The earthquake, the choice of one for each team, the spread, the stations, the rule and the tolerances are fixed once the exercise starts.
- No release may change the delays or marks of an exercise that has started. They're worked out whenever they're shown, so the sums have to stay as they are.
- Work is only taken while the exercise is running, and a closed exercise never changes or reopens.
- Once a team is comparing its circles, its members stay as they are.
- A team starts with at least three members, at stations that its exercise has. Its redo is for one of those that has an owner, and its location is on the grid.
- A student's delay is their own station's, and their circles and marks are their own and their team's. A redo replaces only its own station's circle.

## Other rules

### The plan
- An exercise can only be edited or deleted before it starts. Taking a station off its map sends that station's owners back to wait.
- A rule may give at most 20 km for each second of delay. No three stations may be on one line, and no place that would get no marks may be as far from three of them as the epicenter is, to within 0.2 km. A star is checked as an epicenter. The form and the refusal give one problem at a time: something off the grid, then stations in line, then the first station that's too near the epicenter, and then a second place that fits.
- A new plan and Scatter try up to 100 layouts for one that can be saved with the form's grid and tolerance, or with 5 km if that field isn't filled in. If none can, the form shows the last and its refusal. "Use again" keeps the rest of the old plan, and looks for an epicenter that's also more than twice the location tolerance from the old epicenter or star. If it finds none it settles for a nearer one, and that form alone warns whenever its epicenter is that near, but can still be saved. A suggested epicenter is always from a quarter to three quarters of the way across the grid and up it.
- On the plan's map, a mouse takes the nearest marker from anywhere. A finger or a pen only does so if it begins on a marker or within 24 px of its point, and otherwise scrolls the page.
- A plan that hasn't been saved stays on the instructor's device until they save it, cancel or sign out. Since it has the epicenter, it may also be erased when their session ends, as after 30 days or a change of password on another device.

### Teams
- Students can join until the close. Only a waiting student can be removed, and the code lets them join again.
- A team that's smaller than the list of stations is dealt the first ones. After the start, only a waiting student can be given a station, in a new team or one that isn't yet comparing circles. A station whose distance isn't in can be freed or given to such a student. Its owner goes back to waiting, and may be given another, even though they then see a second delay.
- A team that's left with nobody is removed. One that's left with one or two members waits for more, and its worksheets and the Teams tab say how many. If the exercise closes first, it sees the circles that it has and each member's own mark, and its location counts as not sent. A short team that an earlier build let ask for a redo or name a location can still do both.

### Teams' own earthquakes
- A spread is from 1 to 1,000 km, in tenths. When one for each team is chosen, a blank spread is filled in with two fifths of the grid's side, and doesn't follow a later change of grid.
- A team's earthquake is drawn at the start, or as it's dealt if that's later. It keeps that whoever joins or leaves, but a later team with a removed one's number draws afresh. A draw that finds no room changes nothing, its refusal gives no position or spread, and pressing again draws afresh.
- Until the draw, the Marks and Maps tabs say that it's still to come, and give no delays or correct distances. Afterward the Maps tab has each team's star and position, and one map of them all, numbered. From the start a worksheet says that each team has its own, and at the close a student with no station is told why they see no epicenter.

### A student's work
- A first distance is refused if its page showed another delay than the student now has. That uses nothing up, and they're told why.
- A student may correct their distance any number of times, until their team's circles appear or the exercise closes, and is told that the first is still the one that's marked. The last correction to arrive stands, and a refused one changes nothing and says why. A correction doesn't use up the redo, and is what a later redo is shown as replacing.
- Any member can move the team's location until the close. A member may ask for their own redo, a team may ask after it has named a location, and a redo that's still awaited doesn't stop it naming one.
- In every field that takes a decimal, a comma that's followed by just one or two digits is the decimal point, if the number has no other comma or point. Anything else is read by the browser's language, so in English "1,000" is a thousand. Numbers are shown and exported with a point. After a reload, an unsent distance or location that has such a comma may be quoted in a notice instead of being put back in its field.

### Marks
- Delays are given to the nearest 0.01 s and distances to the nearest 0.1 km, with a half rounded up. That goes for a location's distance from the epicenter too, and wherever these notes compare a distance with a tolerance. A student's distance is marked against what the rule gives for the delay as it was shown, even if it's far too long for the grid. Their two marks are never added together.
- The instructor sees the marks at any stage, with each student's first distance and not its correction. The Teams tab shows no distances or epicenter, so it can be projected.
- A search of the Marks tab finds the rows that show each of its words, or a longer one that contains it, in a column that isn't hidden. So "No marks" also finds a row with "Not sent" and "Full marks". Each column of marks has a filter, which offers all the words that it can show. Marks sort from full to not sent, or back, and a student with no station comes last either way.
- The tallies and the spreadsheet have everyone, whatever is searched for or filtered. The spreadsheet gives a mark as 1, 0.5 or 0, and leaves it blank if the work wasn't sent. Its last two columns are the team's epicenter, and are blank for a student who has no station or whose team's isn't drawn yet.

### Accounts and screens
- An instructor can see the list of people and who is disabled, invite students, and withdraw those invitations. Once an admin has disabled an invited account, only an admin can withdraw it, since inviting that address again would undo their decision.
- An exercise whose instructor has been demoted or disabled waits until an admin restores them. Nobody else can close it.
- Titles, names, addresses and briefings wrap wherever they're shown, even if they have no spaces, so that all of each can be read on a phone that's 360 px wide.
