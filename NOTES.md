# Notes

## Rules that must always hold

### Who may see and do what
- A **visitor** can only sign in or create an account, which makes them a student.
- A **student** joins an exercise with its code. They see its grid, stations and rule, their own delay, and their own team. They see their teammates' circles, but never a teammate's delay or marks, or another team's work.
- An **instructor** sets exercises, forms their teams, starts and closes them, and sees all the work in them. Another instructor's exercise is as closed to them as it is to a stranger.
- An **admin** is an instructor who can also give out roles. Only an admin can disable or enable an account.
- The Teams tab shows an email address only where two students have the same name. That includes its tooltips, labels and questions.

### From the brief
- Each team member has one station, and each of a team's stations has one owner.
- Only a station's owner can enter its distance.
- Nobody sees a teammate's circle until all of the team's distances are in, or the exercise has closed.
- A team can't ask for a redo or name a location until all of its distances are in, and only its members can do either.
- A team gets one redo, even if two members ask at once.
- A first distance is never changed or removed, and it's the one that's marked, even after a correction.
- A student's calculation is marked separately from their team's location.
- No student sees the true location, or a mark, until the instructor closes the exercise.

### Where each team has its own earthquake
- Naming one team's epicenter gets no marks for any other.
- Once drawn, a team's earthquake never changes, and all of its delays and marks come from that one.
- No student is sent their team's epicenter before the close, or another team's own at any time. Nor are they ever sent the star or the spread.
- A team's epicenter is within the spread of the star, and is a place that would be accepted as the plan's epicenter. It can't be worked out from the exercise's code, its address or the team's number.

### Corrections
- Nobody can correct someone else's distance.
- A correction never changes a circle that the team has seen. It's in the circles from the moment that they appear, or it's refused.
- A student is never sent a distance that a teammate has corrected away, or told that there was a correction.

### So that those mean something
- Only an exercise's own instructor can change it, or say who has which station.
- While an exercise runs, no team begins to compare circles with fewer than three distances.
- Three correct circles never meet at a place that would get no marks.
- No plan is saved in which a station's position would get full marks for the location.
- "Use again" never offers an epicenter for which the old one would earn marks, without saying so.
- Nobody takes part in an exercise that they set.
- The earthquake, the choice of one for each team, the spread, the stations, the rule and the tolerances are fixed once the exercise starts.
- No release may change the delays or marks of an exercise that has started. They're worked out whenever they're shown, so the sums have to stay as they are.
- Work is only taken while the exercise is running, and a closed exercise never changes or reopens.
- Once a team is comparing its circles, its members stay as they are.
- A team starts with at least three members, at stations that its exercise has. Its redo is for one of those that has an owner, and its location is on the grid.
- A student's delay is their own station's, and their circles and marks are their own and their team's. A redo replaces only its own station's circle.

## Other rules
- An exercise has one earthquake for the class, unless its plan gives each team its own. That takes a spread of 1 to 1,000 km in tenths, and the star is still checked as an epicenter. "Use again" keeps the choice and the spread.
- When one for each team is chosen, a blank spread is filled in with two fifths of the grid's side. It doesn't follow a later change of grid.
- Teams' earthquakes are drawn at the start, and a later team's as it's dealt. Each is more than twice the location tolerance from every other team's, with distances rounded as they are for a mark. Two teams' delays may still be close.
- If the tries run out before every team has a place, the start or the deal is refused and nothing changes. The refusal gives no position and no spread, and pressing again draws afresh.
- A team keeps its earthquake whoever joins or leaves it. A removed team's goes with it, so a later team with the same number draws afresh.
- From the start, a worksheet says if each team has its own earthquake. A student with no station then sees no epicenter at the close, and is told why.
- A first distance is refused if its page showed another delay than the student now has. That uses nothing up, and they're told why.
- A student whose distance is in may correct it any number of times, until their team's circles appear or the exercise closes. That includes a team that's waiting for more members. The last correction to arrive stands, and a refused one changes nothing and says why.
- A correction is the radius of the student's circle, and is what a later redo is shown as replacing. It doesn't use up the redo.
- A corrected slip still costs the student their mark: one who sends 650 km and corrects it to 65 has a circle of 65, and is marked on 650.
- A student who corrects is told that their first distance is still the one that's marked. The Marks tab and the spreadsheet have that one and not the correction, and the Teams tab says "Sent".
- Until teams' own earthquakes are drawn, the Marks and Maps tabs say so, and give no delays or correct distances. Afterward the Maps tab has each team's star and position, and one map of them all, numbered.
- A mark is full within the instructor's tolerance, half within twice that, and otherwise none. A student's two marks are never added together.
- A distance is marked against what the rule gives for the delay as it was shown, so nobody pays for its rounding. Delays are given to the nearest 0.01 s, and distances to the nearest 0.1 km. A half is rounded up.
- In every field that takes a decimal, a comma that's followed by just one or two digits is the decimal point, if the number has no other comma or point. Anything else is read by the browser's language, so in English "1,000" is a thousand. Numbers are shown and exported with a point. After a reload, an unsent distance or location that has such a comma may be quoted in a notice instead of being put back in its field.
- A location is marked on its distance from the epicenter, rounded to 0.1 km. A distance may be far too long for the grid, and is marked like any other.
- Any member can move the team's location until the exercise closes.
- A member may ask for their own redo, and a team may ask after it has named a location. A redo that's still awaited doesn't stop it naming one.
- No three stations may be on one line. Nor may a place that would get no marks be as far from three of them as the epicenter is, to within 0.2 km. A layout whose correct circles could lead to half marks is accepted, and so is one where a station's position would get half.
- A plan is checked when it's created or revised, and not again at the start. The form and the refusal give one problem at a time: something off the grid, then stations in line, then the first station that's too near the epicenter, and then a second place that fits.
- Scatter tries up to 100 layouts for one that can be saved with the form's grid and tolerance, or with 5 km if that field isn't filled in. If none can, the form shows the last and its refusal. A new plan's first layout is chosen in the same way.
- "Use again" suggests an epicenter that can be saved and is more than twice the location tolerance from the old epicenter or star, with the distance rounded as for a mark. Like Scatter, it only looks from a quarter to three quarters of the way across the grid and up it. If its tries find no such place, it chooses as Scatter does, but keeps the stations. Teams' own earthquakes aren't kept away from the last class's.
- That form warns whenever its epicenter or star is within twice its own location tolerance of the old one, however it got there, and can still be saved. "New exercise" and "Edit" never give that warning.
- On the plan's map, a touch that begins on a station or the star, or within 24 px of its point, drags the nearest. Any other scrolls the page and changes nothing. A pen counts as a finger, and a mouse takes the nearest marker from anywhere on the map.
- A rule may give at most 20 km for each second of delay.
- A team that's smaller than the list of stations is dealt the first ones.
- Students can join until the close. After the start, only one who is waiting can be given a station, in a team that isn't yet comparing circles or in a new team.
- If a member never sends a distance, the instructor gives that station to a student who is waiting, or frees it. A team that's left with nobody is removed.
- A team that's left with one or two members waits for more. Until it has three distances and all of its members', it sees no circles, and can't ask for a redo or name a location. Its worksheets and the Teams tab say how many members it needs.
- If the exercise closes first, such a team sees the circles that it has and each member's own mark, and its location counts as not sent.
- A short team that an earlier build let ask for a redo or name a location goes on with the circles that it has. One that had only seen them waits like any other, and may correct its distances, since nothing that was saved says that it saw them.
- A student whose station is taken away goes back to waiting, and may be given another, even though they then see a second delay. Only a waiting student can be removed, and the code lets them join again.
- A plan that hasn't been saved stays on the instructor's device until they save it, cancel or sign out. It may also be erased when their session ends without their signing out, as after 30 days or a change of password on another device. That's right for a shared computer, since the plan has the epicenter.
- An exercise can only be edited or deleted before it starts. Taking a station off its map sends that station's owners back to wait.
- An exercise whose instructor has been demoted or disabled waits until an admin restores them. Nobody else can close it.
- The instructor sees the marks while the exercise runs. Their Teams tab shows no distances or epicenter, so it can be projected.
- A search of the Marks tab finds the rows that show each of its words, or a longer one that contains it, so "No marks" also finds a row with "Not sent" and "Full marks". It doesn't read a column that has been hidden.
- "Own mark" and "Team's mark" each have a filter, which offers all the words that its column can show, even if no row has them yet. Marks sort from full to not sent, or back, and a student with no station comes last either way. The tallies and the spreadsheet have everyone, whatever is searched for or filtered.
- A title wraps wherever it's shown, even if it has no spaces, so that all of it can be read on a phone that's 360 px wide. So do names, addresses and briefings.
- The spreadsheet gives a mark as 1, 0.5 or 0, and leaves it blank if the work wasn't sent. Its last two columns are the team's epicenter, and are blank for a student who has no station or whose team's isn't drawn yet. One earthquake for the class is given before the start too, as its delays are.
- An instructor can see the list of people and who is disabled, invite students, and withdraw those invitations. Once an admin has disabled an invited account, only an admin can withdraw it, since inviting that address again would undo their decision.
