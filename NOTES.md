# Notes

## Open questions
The brief is silent on these. Each says what the app does today.

- **Is a team's location final?** No. Any member can move it until the exercise closes, so one hasty click can't fix a team's mark. Nobody learns whether it's right before then.
- **Does a team see each other's delays?** No, only the circles. Otherwise one member could do everyone's sums.
- **What if a member never sends a distance?** The instructor gives that station to a student who is waiting, or frees it. The team then goes on with the circles that it has, even if that's fewer than three.
- **What is a mark?** Full within the instructor's tolerance, half within twice that, and otherwise none. A student's two marks are never added together.

## Rules that must always hold

### Who may see and do what
- A **visitor** can only sign in or create an account, which makes them a student.
- A **student** joins an exercise with its code. They see its grid, stations and rule, their own delay, and their own team. They never see another team's work, or a teammate's marks.
- An **instructor** sets exercises, forms their teams, starts and closes them, and sees all the work in them. Another instructor's exercise is as closed to them as it is to a stranger.
- An **admin** is an instructor who can also give out roles.

### From the brief
- Each team member has one station, and each of a team's stations has one owner.
- Only a station's owner can enter its distance.
- Nobody sees a teammate's circle until all of the team's distances are in, or the exercise has closed.
- A team can't ask for a redo or name a location until all of its distances are in, and only its members can do either.
- A team gets one redo, even if two members ask at once.
- A first distance is never changed or removed, and it's the one that's marked.
- A student's calculation is marked separately from their team's location.
- No student sees the true location, or a mark, until the instructor closes the exercise.

### So that those mean something
- Only an exercise's own instructor can change it, or say who has which station.
- Nobody takes part in an exercise that they set.
- The earthquake, the stations, the rule and the tolerances are fixed once the exercise starts.
- Work is only taken while the exercise is running, and a closed exercise never changes or reopens.
- Once a team has seen its circles, its members stay as they are.
