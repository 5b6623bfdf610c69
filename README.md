# One Station Each

A classroom exercise in locating an earthquake. Each student turns one station's S − P delay into a distance, and their team finds the epicenter from the combined circles.

1. An **instructor** places an earthquake and three to six stations on a grid, and gives a rule: one factor, or both waves' speeds.
2. **Students** join with a code. The instructor deals them into teams, moves anyone by hand, and starts.
3. Each student sends a distance. When a team's last one is in, it sees its circles, may ask one member for a redo, and names a location.
4. The instructor closes the exercise. Each student then sees the epicenter, their own mark and their team's. The instructor has a table of marks, a spreadsheet and each team's map.

NOTES.md has the rules, and the questions that the brief left open.

## Starting it

    ADMIN_EMAIL=you@example.com ADMIN_PASSWORD=a-password stet run --watch

Open http://127.0.0.1:8081 and sign in as that admin, who can set exercises and make instructors at /people. Anyone else who creates an account is a student. `stet run` prints the mail with their sign-up code, and needs Node 22.15 or later. The server also starts with no settings, but nobody can set an exercise until it has an admin.

    stet prove             # proves the claims
    stet test --scripts    # runs the tests, some of them in Chromium
    stet accept            # records the saved types, after they change

Start reading at src/team.stet, which has one team's steps. src/rules.stet says how saved data may change, src/access.stet who may see it, and src/marking.stet how it's marked. The screens are in site/src/, and share/ has the geometry that both sides use.

## What's proved

For every mutation, including any that's added later:
- Only a station's owner can enter its first distance or its redo.
- A first distance is never changed or removed.
- A team gets one redo, which is never taken back or moved, and whose distance is sent once.
- Only a member can ask for a team's redo or name its location, and only once all of its distances are in.
- Only an exercise's instructor can change it or give out its stations, and a team that's all in keeps its members.
- An exercise's setup and epicenter are fixed once it starts. Work is only taken while it runs, and nothing in it changes once it has closed.

For the functions that decide:
- A team accepts each step whenever those rules allow it. That the server then saves it is only tested.
- A student's own mark depends on their first distance and on nothing else that the team does, and the team's mark depends only on its location. Each is full just when it's within its tolerance. That the right student's mark reaches the screen is only tested.
- Until an exercise closes, a student's worksheet has no marks, and depends on the epicenter only through one number, their delay. That it's their own station's delay is only tested.
- Until then, a worksheet's circles are left out while any of the team's distances is.
- The number of teams that are dealt leaves at least three students for each, and has room for everyone if any number would. Dealing the students out is only tested.

## What's only checked or tested

- That each student has one station, in an exercise that they've joined, is checked on every change.
- That no other reply gives away the epicenter, a teammate's distance or another team's work is tested, by playing a scene with two different secrets and comparing the replies. So is keeping classes and instructors apart.
- The sums from a distance to a delay and back are tested, against worked examples and against floating point.
- Members who act at once, lost replies, restarts and screens that are out of date are tested in simulation.
- Nothing about the page is proved. Its tests read back the figures, the lists and the positions on the map.

Nothing stops students from telling each other their delays. All of an exercise's teams have the same earthquake.

## Stet's parts

The page uses the starter's look, extra/data_table, extra/zoomable, icons, and the dialog, tabs, toasts and combobox widgets. It leaves out extra/sortable for arranging teams, since a team's stations are fixed places that may be free or locked, and not a list whose rows shift. Only the map for placing a pin zooms. On the instructor's form, a drag moves a station instead.

## Putting it online
Stet's pages are experimental. Admins can demote or disable each other, and instructors can see every account's address, invite students and disable them.

For a hosting service, run `stet release --verify --target x86_64-linux-gnu` and then `stet deploy docker`, which adds a Dockerfile and out/backup. Ship everything in out/, and give it these settings. `stet doc DEPLOY BACKUPS` has the rest.
- HOST=0.0.0.0 serves other machines, and PORT is 8080 by default. HOSTS lists the names that people call it by, separated by commas, such as notes.example.com or a router's nas.lan or nas.fritz.box. The server refuses any other, apart from an address or a local name such as localhost.
- STET_BEHIND_PROXY=https says that a proxy in front of it handles TLS. With no proxy, as on a local network, set it to `none`. Passwords and cookies then travel unencrypted.
- DATA is the folder that it saves in, which has to be on a disk that lasts. After the first start, set DATA_THERE=1, so that it won't start empty if that disk is missing. Back it up with `out/backup --from FOLDER --to NEW_FOLDER`, and never with cp.
- ADMIN_EMAIL and ADMIN_PASSWORD add an admin. Use an address that's yours, since its mail can reset the password. If no admin can sign in, a new address adds another.
- SMTP is the mail relay's HOST:PORT, and SMTP_LOGIN is user:password@HOST if it needs a login. MAIL_FROM is the sender's address, and SITE_URL is where a mail's links lead.
