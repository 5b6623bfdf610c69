# One Station Each

One Station Each is a web app for teaching a geophysics class to locate an earthquake. An instructor places a practice earthquake and three to six recording stations on a grid. Each student gets one station's delay between the P wave and the S wave, and turns it into a distance. Their team then draws those distances as circles, and names the place where they cross.

Each student gets one mark for their own first distance, and another for their team's location. A mark is full within the instructor's tolerance, half within twice that, and otherwise none. Students don't see the true location or their marks until the exercise closes. NOTES.md has the rules that this page leaves out.

## A first exercise

You need Stet and Node 22.15 or later. You'll play an instructor and three students, so give each their own browser profile, or sign out and in as you go.

1. **Start the server** from this folder, and leave it running. It saves its data in data/.

       ADMIN_EMAIL=you@example.com ADMIN_PASSWORD=a-password stet run --watch

2. **Set an exercise.** Open http://127.0.0.1:8081, sign in with that address and password, and press "New exercise". Call it "Basin quake", press "Remove the last" twice to leave three stations, and type these positions:

   | | km east | km north |
   |-|-|-|
   | Epicenter | 80 | 110 |
   | Station A | 50 | 150 |
   | Station B | 160 | 170 |
   | Station C | 55 | 50 |

   Leave the rest as it is. The rule is then 8 km for each second of delay, and the tolerances are 1 km for a distance and 5 km for a location. Press "Create exercise", and the page shows the code that students join with.

3. **Have three students join.** Each opens the same address, presses "Create an account", fills in the form and presses "Join". Any email address will do, such as ann@example.com, since the server prints its mail in your terminal. They enter the code from that mail and press "Join" again. Once they're signed in, they enter the exercise's code and press its "Join".

4. **Start the exercise.** As the instructor, press "Deal into teams", then "Start exercise" and "Start". The three students are now a team, with their stations dealt at random.

5. **Send the distances.** Each student multiplies their delay by 8, types the answer, and presses "Send distance" and "Send it". Let the student at B make a slip:

   | Station | Delay | What the rule gives | What to send |
   |-|-|-|-|
   | A | 6.25 s | 50 km | 50 |
   | B | 12.50 s | 100 km | 80 |
   | C | 8.13 s | 65 km | 65 |

   A student may correct their circle while the team waits. All three circles appear with the last distance, and B's misses both places where the other two cross.

6. **Name the location.** A team gets one redo, so have any member press "Redo" beside B, and then "Use our redo". The student at B types 100, and presses "Send redo" and "Send it". Any member then types 82 km east and 111 km north, and presses "Name this location".

7. **Close it and read the marks.** As the instructor, press "Close exercise" and "Close it". Each student now sees the true epicenter and their two marks, and your Marks tab has everyone's:

   | Station | Correct, km | First, km | Error, km | Own mark | Redo, km | Team off by, km | Team's mark |
   |-|-|-|-|-|-|-|-|
   | A | 50.0 | 50.0 | 0.0 | Full marks | | 2.2 | Full marks |
   | B | 100.0 | 80.0 | -20.0 | No marks | 100.0 | 2.2 | Full marks |
   | C | 65.0 | 65.0 | 0.0 | Full marks | | 2.2 | Full marks |

   The redo helped the team, but B is still marked on the first distance. "Download CSV" gives the marks as a spreadsheet, and the Maps tab shows each team's circles.

The account that you signed in with is an admin, who can make other people instructors at /people. For a real class, you can also move students between stations by hand, and give both waves' speeds in place of one factor.

## An earthquake for each team

With one earthquake, students can copy a distance from the same station in another team, or call out the location. To stop that, choose "One for each team" on the form. At the start, each team gets a random epicenter within the **spread** of the star, and more than twice the location tolerance from every other team's. Two teams' delays may still be close by chance, and nothing stops students from telling each other theirs.

Roughly **half of (spread ÷ location tolerance)²** teams fit:

| Spread | Location tolerance | About this many teams |
|-|-|-|
| 20 km | 5 km | 10 |
| 40 km | 5 km | 35 |
| 60 km | 5 km | 75 |
| 80 km | 5 km | 130 |
| 80 km | 10 km | 35 |
| 80 km | 2.5 km | 480 |

Fewer fit if the shaded area runs off the grid, or if the stations are bunched or nearly in line, so that they can't fix much of it. A whole 200 km grid holds about 250 at 5 km. Leave room for latecomers, since the spread is fixed at the start. If the teams don't fit, the start or the deal is refused. Either answer usually takes under a tenth of a second. The slowest that we could contrive took 3 s, and other changes wait meanwhile.

## What's proved

Stet's prover checks these statements about the server for every input.

- **Work.** Only a station's owner can enter its distance, correction or redo. A first distance is never changed or removed, and nothing is corrected once the circles appear. A team gets one redo. Only a member can ask for it or name a location, and only once all of the team's distances are in, and there are at least three. Work is only taken while the exercise runs.
- **Exercises.** Only an exercise's own instructor can change it or give out its stations, or is sent its plan, its roster or its table of marks. A team begins with at least three members, and keeps them once its circles appear. The plan is fixed at the start, and nothing changes after the close. Only an admin can disable or enable an account.
- **Marks.** Delays, correct distances and marks follow the exercise's rule and tolerances. A student's own mark is for their first distance, and their team's is for its location alone. Both are against that team's epicenter, in what's sent for a student's worksheet and for the instructor's table, which leaves nobody out.
- **Secrets.** A worksheet has no teammate's circle until all of the team's distances are in and there are at least three, or the exercise closes. Until the close it has no marks, and the student's own delay is all that it takes from the epicenter. It never depends on another team's work, and has no trace of a teammate's correction. Where teams have their own earthquakes, it takes nothing from the star, the spread or another team's epicenter, though their own is a hint of where the star is.
- **Layouts.** A plan is only saved if everything is on the grid, and no three stations are on one line. Any place on the grid that's on three correct circles earns half marks or better, though distances that are a little out have no such promise. No station's own position earns full marks. Those two also hold for a team's own epicenter, which is on the grid and within the spread, never changes, and earns no marks for any other team.
- **Fair requests.** A member's distance, correction, redo or location is saved as it was sent whenever the rules allow it, unless their page is out of date. A start or a close is accepted whenever they allow that, unless the draw of earthquakes finds no room.

The proofs go from a request to the saved rows, and from those to the reply. They take Stet's word for sign-in, the store and the transport, and say nothing of a call that panics or of how long one takes.

Data from an earlier build may not keep every rule. A plan isn't checked again at the start, so an old one can be started even if it would now be refused. A team of one or two that had asked for a redo or named a location keeps its circles. One that had only seen them counts as waiting again, so its members can correct a circle that the team has seen.

## What's only tested

- Nothing about the page or the spreadsheet is proved. Their tests read back the figures, the lists and the positions on the map, and one follows the example above. Touch and narrow screens are tested in Chromium, but no real phone, Safari or pen has been tried.
- That no other reply or refusal gives a secret away is tested by playing a scene with two different secrets, and comparing the replies. Generated requests test that classes and instructors are kept apart on every route.
- Members who act at once are tested in simulation against a plain model. Lost replies, restarts and screens that are out of date have scenes of their own.
- Scenes test the instructor's other requests, who may join or trade stations, and that a deal uses every place that it can. They also test that a draw finds room when there's plenty, and differs each time. That nobody can predict one rests on Stet's ids being impossible to guess.
- That saved data still opens with the same delays and marks is tested on two folders that earlier builds wrote.
- That each student has one station, in an exercise that they've joined, isn't proved, but is checked on every change.

## Working on it

    stet prove             # proves the claims
    stet test --scripts    # runs the tests, some of them in Chromium
    stet accept            # records the saved types, after they change

Read AGENTS.md, and then start at src/team.stet, which has one team's steps. src/rules.stet says how saved data may change, src/access.stet who may see it, src/marking.stet how it's marked, and src/drawing.stet how teams get their own earthquakes. The screens are in site/src/, and share/ has the sums that both sides use.

## Stet's parts

The page uses the starter's look, extra/data_table, extra/zoomable, icons, and the dialog, tabs, toasts and combobox widgets. It leaves out extra/sortable for arranging teams, since a team's stations are fixed places that may be free or locked, and not a list whose rows shift. Only the map for placing a pin and the map of every team's epicenter zoom. On the instructor's form, a drag moves a station instead, though a finger that starts away from every marker scrolls the page.

## Putting it online
Stet's pages are experimental. Admins can demote or disable each other, and instructors can see every account's address and invite students.

For a hosting service, run `stet release --verify --target x86_64-linux-gnu` and then `stet deploy docker`, which adds a Dockerfile and out/backup. Ship everything in out/, and give it these settings. `stet doc DEPLOY BACKUPS` has the rest.
- HOST=0.0.0.0 serves other machines, and PORT is 8080 by default. HOSTS lists the names that people call it by, separated by commas, such as notes.example.com or a router's nas.lan or nas.fritz.box. The server refuses any other, apart from an address or a local name such as localhost.
- STET_BEHIND_PROXY=https says that a proxy in front of it handles TLS. With no proxy, as on a local network, set it to `none`. Passwords and cookies then travel unencrypted.
- DATA is the folder that it saves in, which has to be on a disk that lasts. After the first start, set DATA_THERE=1, so that it won't start empty if that disk is missing. Back it up with `out/backup --from FOLDER --to NEW_FOLDER`, and never with cp.
- ADMIN_EMAIL and ADMIN_PASSWORD add an admin. Use an address that's yours, since its mail can reset the password. If no admin can sign in, a new address adds another. The server starts without them, but nobody can set an exercise until it has an admin.
- SMTP is the mail relay's HOST:PORT, and SMTP_LOGIN is user:password@HOST if it needs a login. MAIL_FROM is the sender's address, and SITE_URL is where a mail's links lead.
