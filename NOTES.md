# Notes

## Open questions
The brief is silent on these. Each says what the app does today.

- **Is a team's location final?** No. Any member can move it until the exercise closes, so one hasty click can't fix a team's mark. Nobody learns whether it's right before then.
- **Does a team see each other's delays?** No, only the circles. Otherwise one member could do everyone's sums.
- **What if a member never sends a distance?** The instructor gives that station to a student who is waiting, or frees it. The team then goes on with the circles that it has, even if that's only one. Nobody can join it once it has seen them, and it's marked like any other.
- **May a student see a second delay?** Yes, if the instructor takes their station away after the start and gives them another. With three, they could find the epicenter alone. Refusing that would stop a student who was thought absent from taking a free station.
- **Should each team have its own earthquake?** They all have the same one. So everyone at station A has the same delay, and one team's answer is every team's.
- **May an instructor disable another's student?** Yes, any student, even in the middle of an exercise. That student's team then waits until they're enabled or their station is freed. Keeping this to admins would prevent it.
- **How forgiving must a layout be?** It's only refused if correct circles could lead to no marks. One where they could lead to half marks is accepted, and so is an epicenter right at a station, whose delay of 0 gives it away.
- **What if an instructor leaves?** Only they can see or close their exercises, so one that's running stays open until an admin gives them back their role.
- **What is a mark?** Full within the instructor's tolerance, half within twice that, and otherwise none. A student's two marks are never added together.
- **Should a mark be stored at the close?** It isn't. Delays and marks are worked out whenever they're shown, so a release that changes the sums also changes them for exercises that have run.

## Rules that must always hold

### Who may see and do what
- A **visitor** can only sign in or create an account, which makes them a student.
- A **student** joins an exercise with its code. They see its grid, stations and rule, their own delay, and their own team. They never see another team's work, or a teammate's marks.
- An **instructor** sets exercises, forms their teams, starts and closes them, and sees all the work in them. Another instructor's exercise is as closed to them as it is to a stranger.
- An **admin** is an instructor who can also give out roles.

### From the brief
- Each team member has one station, and each of a team's stations has one owner.
- Only a station's owner can enter its distance.
- Nobody sees a teammate's circle until all of the team's distances are in, or the exercise has closed.
- A team can't ask for a redo or name a location until all of its distances are in, and only its members can do either.
- A team gets one redo, even if two members ask at once.
- A first distance is never changed or removed, and it's the one that's marked.
- A student's calculation is marked separately from their team's location.
- No student sees the true location, or a mark, until the instructor closes the exercise.

### So that those mean something
- Only an exercise's own instructor can change it, or say who has which station.
- Three correct circles never meet at a place that would get no marks.
- Nobody takes part in an exercise that they set.
- The earthquake, the stations, the rule and the tolerances are fixed once the exercise starts.
- Work is only taken while the exercise is running, and a closed exercise never changes or reopens.
- Once a team has seen its circles, its members stay as they are.
- A team starts with at least three members, at stations that its exercise has. Its redo is for one of those that has an owner, and its location is on the grid.
- A student's delay is their own station's, and their circles and marks are their own and their team's. A redo replaces only its own station's circle.

## Other rules
- A distance is marked against what the rule gives for the delay as it was shown, so nobody pays for its rounding. Delays are given to the nearest 0.01 s, and distances to the nearest 0.1 km. A half is rounded up.
- A location is marked on its distance from the epicenter, rounded to 0.1 km. A distance may be far too long for the grid, and is marked like any other.
- A member may ask for their own redo, and a team may ask after it has named a location. A redo that's still awaited doesn't stop it naming one.
- No three stations may be on one line. Nor may a place that would get no marks be as far from three of them as the epicenter is, to within 0.2 km. Both are checked when a plan is saved, and not again at the start.
- A rule may give at most 20 km for each second of delay.
- A team that's smaller than the list of stations is dealt the first ones.
- Students can join until the close. After the start, only one who is waiting can be given a station, in a team that's still calculating or in a new team.
- A student whose station is taken away goes back to waiting. Only a waiting student can be removed, and the code lets them join again.
- A plan that hasn't been saved stays on the instructor's device until they save it, cancel or sign out.
- An exercise can only be edited or deleted before it starts. Taking a station off its map sends that station's owners back to wait.
- The instructor sees the marks while the exercise runs. Their Teams tab shows no distances or epicenter, so it can be projected. It shows an email address only where two students have the same name.
- The spreadsheet gives a mark as 1, 0.5 or 0, and leaves it blank if the work wasn't sent.
