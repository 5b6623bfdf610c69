# One Station Each

A classroom exercise in locating an earthquake. Each student turns one station's S − P delay into a distance, and their team finds the epicenter from the combined circles.

1. An **instructor** places an earthquake and three to six stations on a grid, and gives a rule: one factor, or both waves' speeds. The class shares that earthquake, or each team gets its own near it.
2. **Students** join with a code. The instructor deals them into teams, moves anyone by hand, and starts.
3. Each student sends a distance, and may correct it while their team waits. That changes their circle, but they're still marked on the first. Once all of a team's are in, and there are at least three, it sees its circles, may ask one member for a redo, and names a location.
4. The instructor closes the exercise. Each student then sees their team's epicenter, their own mark and their team's. The instructor has a table of marks, a spreadsheet and each team's map.

NOTES.md has the rules that this page leaves out.

## An earthquake for each team

With one earthquake, students can copy a distance from the same station in another team, or call out the location. To stop that, choose "One for each team" on the form. At the start, each team gets a random epicenter within the **spread** of the star, and more than twice the location tolerance from every other team's. Two teams' delays may still be close by chance.

Roughly **half of (spread ÷ location tolerance)²** teams fit:

| Spread | Location tolerance | About this many teams |
|-|-|-|
| 20 km | 5 km | 10 |
| 40 km | 5 km | 35 |
| 60 km | 5 km | 75 |
| 80 km | 5 km | 130 |
| 80 km | 10 km | 35 |
| 80 km | 2.5 km | 480 |

Fewer fit if the shaded area runs off the grid, or if the stations are bunched or nearly in line, so that they can't fix much of it. A whole 200 km grid holds about 250 at 5 km. Leave room for latecomers, since the spread is fixed at the start. If the teams don't fit, the start or the deal is refused. Either answer usually takes under a tenth of a second. The slowest that we could contrive took 3 s, and other changes wait meanwhile.

## Starting it

    ADMIN_EMAIL=you@example.com ADMIN_PASSWORD=a-password stet run --watch

Open http://127.0.0.1:8081 and sign in as that admin, who can set exercises and make instructors at /people. Anyone else who creates an account is a student. `stet run` prints the mail with their sign-up code, and needs Node 22.15 or later. The server also starts with no settings, but nobody can set an exercise until it has an admin.

    stet prove             # proves the claims
    stet test --scripts    # runs the tests, some of them in Chromium
    stet accept            # records the saved types, after they change

Start reading at src/team.stet, which has one team's steps. src/rules.stet says how saved data may change, src/access.stet who may see it, src/marking.stet how it's marked, and src/drawing.stet how teams get their own earthquakes. Claims read the saved rows through src/facts.stet. The screens are in site/src/, and share/ has the geometry that both sides use.

## What's proved

For every request that changes saved data, including any that's added later:
- Only a station's owner can enter its first distance, its correction or its redo.
- A first distance is never changed or removed.
- No correction is added, changed or taken back once a team's circles have appeared.
- A team gets one redo, which is never taken back or moved, and whose distance is sent once.
- Only a member can ask for a team's redo or name its location, and only once all of its distances are in. There have to be at least three before it does either.
- A team's stations are ones that its exercise has, its redo is for a station that has an owner, and its location is on the grid.
- An exercise only starts if it has teams, and each has at least three members. A team that's made later begins with at least three too.
- Only an exercise's instructor can change it or give out its stations, and a team keeps its members once its circles have appeared.
- An exercise's setup, its epicenter or star, its choice of earthquakes and its spread are fixed once it starts. Work is only taken while it runs, and nothing that's saved of it changes once it has closed.
- Where teams have their own earthquakes, each has one from the start, or from when it's dealt if that's later. It never changes, is removed only with its team, and is more than twice the location tolerance from every other team's.

For the sums:
- A delay is the nearest hundredth of a second to what the rule's formula gives, and the correct distance is the nearest tenth of a kilometer for that delay. So it's within 0.15 km of the station's true distance.
- A mark is full within its tolerance, half within twice that, and otherwise none. Work that wasn't sent is marked as missing.
- A student's own mark is for their first distance, whatever they correct or their team does. The team's mark is for its location alone.
- The sum by which "Use again" judges an epicenter too close is true just when naming the old one would earn marks for it. That the form uses that sum, to suggest and to warn, is only tested.

For the worksheet that a student is sent:
- It's sent to those who have joined, and nobody else. It has the student's own station, team, first distance and correction. From the start it has that station's delay for their team's epicenter, and says whether each team has its own.
- It has circles just when all of the team's distances are in and there are at least three, or the exercise has closed. Each is a member's distance, as they last corrected it. A redo replaces only its own station's circle, and is shown with the distance that it replaced.
- It has their team's epicenter and the marks just when the exercise has closed. They're for the student's own first distance, and their own team's location, against that epicenter. A student with no station gets the class's epicenter, or none if each team had its own.
- Until the close, the student's own delay is all that it takes from the epicenter. Before the start, or with no station, it takes nothing.
- Where teams have their own earthquakes, it takes nothing from the star, the spread or another team's epicenter, even after the close. Their own team's epicenter is near the star, though, so that's a hint.
- Nothing that another team does makes any difference to it.
- A teammate's correction leaves no trace. It looks as if they had sent that distance first, even after the close.

For the instructor:
- Only an exercise's own instructor is sent its plan, its roster (for the Teams tab) or its markbook (for the Marks and Maps tabs). The roster takes nothing from the epicenter.
- The markbook leaves out nobody who has joined. It gives each team member the mark for their own first distance, and each team its own circles, its own epicenter and the mark for its own location. The marks are against that epicenter, and there are none until it's drawn.
- Where teams have their own earthquakes, the markbook gives no marks to a team that names another's epicenter.
- A plan is only saved if everything is on the grid, and no three stations are on one line.
- Each epicenter that's drawn for a team is on the grid and within the spread.
- Whether an epicenter is the plan's or was drawn, any place on the grid that's on three stations' correct circles earns half marks or better. A team whose distances are a little out has no such promise.
- For either kind of epicenter, naming a station's own position never earns full marks.
- A deal makes teams of at least three, and enough of them to fit everyone in, if any number would. That it then gives every waiting student a station, where there's room, is only tested.

For accounts:
- Only an admin can disable or enable one.

So that refusing everything wouldn't pass:
- A member's distance, correction, redo or location is accepted whenever the rules allow it, and is saved as it was sent. A correction leaves the team waiting, with its redo unused.
- A page that's out of date is the exception. A first distance is refused if the student's delay has changed, and a location is refused if a teammate has named another meanwhile.
- An instructor's start or close is accepted whenever the rules allow that, unless the start has to draw earthquakes and the draw gives up.

**Where the proofs stop.** They go from the saved rows to the server's reply, and from a request's arguments to the rows, so they don't cover the page or the spreadsheet. They take Stet's word for sign-in, the store and the transport, and say nothing of a call that panics or of how long one takes.

**Data from an earlier build** may not keep these rules, since the server only checks those in `State.invariants` when it opens it:
- An old plan can be started even if its layout would now be refused.
- A team of one or two that had asked for a redo or named a location keeps its circles.
- One that had only seen its circles counts as waiting again. Its members can correct their distances, and so change a circle that the team has seen.

## What's only checked or tested

- That each student has one station, in an exercise that they've joined, is checked on every change.
- That no other reply or refusal gives away the epicenter or another team's work is tested, by playing a scene with two different secrets and comparing the replies. So is that a teammate's distance doesn't leak before the circles do, and that no other reply gives away their correction or what it replaced. The star, the spread and other teams' own epicenters are tested in that way too. The compiler checks that those and the epicenter are only read for the instructor, a student's own delay, a closed exercise, the draw, the store's rules, and saying whether teams have their own.
- That a draw finds room when there's plenty, can reach every place within the spread, and differs each time is tested. So is that its refusal changes nothing and gives no position. Nobody can predict a draw so long as Stet's ids can't be guessed, since it hashes a fresh one that's never shown.
- Keeping classes and instructors apart on every route, and students off the staff's routes, is tested with generated requests. They can't make up a valid pair of wave speeds, so they only copy the set-up's.
- That an admin can disable an account, and that an instructor can't undo that by withdrawing an invitation, are tested in scenes.
- That an instructor's other valid requests are accepted, that a plan is saved as it was sent, that a deal uses every place that it can, and who may join or trade stations when, are tested in scenes.
- Members who act at once are tested in simulation. With `--thorough`, each race runs in some 200 orders, and one compares a whole team and its instructor with a plain model. Lost replies, restarts and screens that are out of date have scenes of their own.
- That saved data still opens with the same delays and marks is tested on folders that earlier builds wrote, in src/earlier_data/ and src/earlier_per_team_data/. So is correcting a distance that was saved then.
- Nothing about the page or the spreadsheet is proved. Their tests read back the figures, the lists and the positions on the map. They also check that every field for a decimal takes a comma, that Scatter's layouts can be saved, that an unsaved plan outlasts a reload, that students of one name can be told apart, and that each map's positions can be read without a mouse.
- Drawn cases check that "Use again" warns just when the old epicenter would earn marks, that the Teams tab has only namesakes' addresses, and that the Marks tab's search and filters go by what its rows show. In Chromium, they check that a touch on the plan's map either drags a marker or scrolls, and long words are measured on a phone's screen. No real phone, Safari or pen has been tried.

Nothing stops students from telling each other their delays. With one earthquake for the class, every team has the same ones.

## Stet's parts

The page uses the starter's look, extra/data_table, extra/zoomable, icons, and the dialog, tabs, toasts and combobox widgets. It leaves out extra/sortable for arranging teams, since a team's stations are fixed places that may be free or locked, and not a list whose rows shift. Only the map for placing a pin and the map of every team's epicenter zoom. On the instructor's form, a drag moves a station instead, though a finger that starts away from every marker scrolls the page.

## Putting it online
Stet's pages are experimental. Admins can demote or disable each other, and instructors can see every account's address and invite students.

For a hosting service, run `stet release --verify --target x86_64-linux-gnu` and then `stet deploy docker`, which adds a Dockerfile and out/backup. Ship everything in out/, and give it these settings. `stet doc DEPLOY BACKUPS` has the rest.
- HOST=0.0.0.0 serves other machines, and PORT is 8080 by default. HOSTS lists the names that people call it by, separated by commas, such as notes.example.com or a router's nas.lan or nas.fritz.box. The server refuses any other, apart from an address or a local name such as localhost.
- STET_BEHIND_PROXY=https says that a proxy in front of it handles TLS. With no proxy, as on a local network, set it to `none`. Passwords and cookies then travel unencrypted.
- DATA is the folder that it saves in, which has to be on a disk that lasts. After the first start, set DATA_THERE=1, so that it won't start empty if that disk is missing. Back it up with `out/backup --from FOLDER --to NEW_FOLDER`, and never with cp.
- ADMIN_EMAIL and ADMIN_PASSWORD add an admin. Use an address that's yours, since its mail can reset the password. If no admin can sign in, a new address adds another.
- SMTP is the mail relay's HOST:PORT, and SMTP_LOGIN is user:password@HOST if it needs a login. MAIL_FROM is the sender's address, and SITE_URL is where a mail's links lead.
