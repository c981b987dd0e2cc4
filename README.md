# Night Beach Patrols

This is a web app for planning the night patrols of a turtle beach. The beach is divided by numbered markers, and a coordinator sets the longest time that any marker should go unvisited. Patrol leaders plan their teams' walks, and a chart of distance against time shades every gap in which a turtle could come ashore, nest and leave unseen. The app also warns of sand that nobody walks, and of a leader who has two teams out at once.

On the beach, a leader reads the team's timetable in red light. When the team stays with a turtle, the leader reports her, and everyone sees the gaps that the delay leaves. During a night, "From now" shows just what's left of it.

A plan shows when the beach is unwatched, which is just what an egg poacher wants to know. So an account alone shows nothing, and a coordinator gives each person a role.

| Who | May |
|-|-|
| A visitor | Sign in, or create an account |
| Someone waiting to be let in | See and change their own name and password |
| A volunteer | Also see the beach, every night and its turtles, and preview another start for any walk that has none |
| A patrol leader | Also plan walks, and change, copy or remove their own, and report, correct or withdraw their own teams' turtles |
| A coordinator | Also describe the beach, open and cancel nights, set their hours and limit, approve them, remove any walk, withdraw any team's turtle, and invite people, let them in, or demote or disable anyone else |

## Planning a first night
Start the server from this folder. It keeps its data in data/.

    ADMIN_EMAIL=you@example.com ADMIN_PASSWORD='a long password' stet run --watch

1. Open http://127.0.0.1:8081, and sign in with that address and password. You're now the coordinator.
2. Press "Describe the beach". Name it Playa Baula, with a first marker of 0 and a last of 10, 100 meters apart. Press "Save the beach".
3. Press "Open" on the card after tonight's. Have the night run from 20:00 to 22:00, allow a marker to go unvisited for 60 minutes, and press "Open".
4. Click that night's card, and then "Plan a walk". The form offers a walk that leaves marker 0 at 20:00 at 3.0 km/h, rests for 10 minutes at marker 10, and comes back. Change the team to Norte, and press "Save the walk".
5. The chart shades the gaps that this leaves. The longest is 1 h 30 min, 11 of 11 markers are over the limit, and their time over it adds up to 3 h 40 min.
6. Press "Preview start", and then "Best start: 20:30". The figures fall to 1 h, 0 of 11 and 0 min. Press "Save this start".
7. Press "Approve", and the night reads "Approved". If it still had long gaps or warnings, the app would repeat them and ask first.

Under "People", you can then invite leaders and volunteers, or let in those who have created an account. Until mail is set up, the server prints their links and codes.

## Known limits
- **One fault is known.** After a night's hours change, a chosen spot on the chart that's now outside them reads "a team is here". A chosen spot on a marker that the beach has lost keeps its reading.
- **The limit applies only at the markers.** The sand between them is checked for being walked, and not for how often.
- **Passes are rounded to the nearest minute.** A gap that's less than a minute over the limit may be rounded to within it, and then isn't shaded.
- **A walk can be changed until its night ends, even once it has begun.** Unless that would move a turtle, it also moves the passes that are already past. A start that has passed can be previewed and saved too.
- **After a device wakes with no signal, its page's time may be behind by as long as it slept.** A page goes by the device's clock only until the server has told it the time, and then counts for itself. On many devices that count stops during sleep, and a page can't tell a sleep from a clock that was set. It doesn't warn of that, and puts itself right within about 20 seconds of the signal's return.
- **Reporting a turtle needs a signal.** Nothing is queued to send later, and a turtle that wasn't reported or corrected by the night's end never can be.
- **Red light can't color everything.** A reload with no signal shows the browser's own error page, since nothing is kept for use offline. A phone's own keyboard, menus and bars keep their colors, and no browser but Chromium has been tried.
- **Anyone can take another's name,** and the history then shows that name for their changes, even the earlier ones.
- **A night's history keeps only its latest 100 changes.**
- **Data from an earlier release may break today's rules.** For instance, the walks of someone whom it disabled still count as cover. NOTES.md lists these exceptions.

## What's proved, and what's only tested
A proof covers every input, but only calls that don't panic. These proofs trust Stet's store, and its sign-in, which says who is calling and keeps a coordinator's calls from everyone else.

**Who sees a plan.** It's proved that someone who hasn't been let in is refused every query about the beach or a night, and every change to a walk or a turtle, in the same words whatever is saved. Someone who has been let in gets an answer to those queries, unless they ask for a night that isn't open. That covers only the calls that src/privacy.stet lists, and not how long a reply takes. Visitors, joining, signing in, passwords and any call that's added later are only tested.

**Who changes a plan.** It's proved that leaders save only their own walks, and that only a coordinator removes someone else's, describes the beach, or sets up or approves a night. Any change to a night's plan removes its approval, and a night that has ended never changes. Whenever a walk is saved, or its night's hours or spacing change, it meets those hours and is over by noon. The rules that walks stay on the beach, that names can be seen and that the history is in its authors' names and never rewritten are only checked, on every write. That allowed changes are accepted is only tested.

**What's approved.** It's proved that the server sends a night's plan just as it's saved, and that Approve succeeds only if the plan that comes back with it is still the saved one. An approval can't be reused, and approving one night changes no other. That the page sends back the plan that it showed is only tested. So are which nights a week has, and who is named as a leader or an approver.

**The gaps.** It's proved that each pass follows from its walk's start, pace and rests, to the nearest minute, and that the gaps that are listed are just those over the limit. Going by those minutes, a turtle who stays unseen at a marker for longer than the limit, within the night's hours, is inside one of them. The three figures, the unwalked sand, the choice of the best start and the gaps that "From now" leaves out are proved too. So is that a chart counts just its plan's walks, with any previewed or edited walk in place of the old one. In case a claim defines these wrongly, the passes, delays, gaps, figures and sand are also tested against slow models. Which of two equally long gaps is named, and which of a leader's walks overlap, are only tested.

**Turtles.** It's proved that a turtle's marker and time never change, and that only her team's leader reports or corrects her, and only they or a coordinator withdraw her. Each of those touches just that turtle, and no walk or approval. She delays all that her team does afterward by just her minutes. That she's on the beach, that her team still meets her and finishes by noon, and that a night has at most 100 are only checked, on every write. When a report is allowed, which passes are offered, that the ticked one is saved, and which of two passes in the same minute she goes with are only tested.

**Someone who leaves.** It's proved that disabling someone, or demoting them below patrol leader, removes just their walks from the nights that haven't ended, and those nights' approvals. No more walks go than the call agrees to. That doesn't cover someone whom an earlier release disabled or demoted. The page's questions, the number that it sends and the history of the removal are only tested.

**The rest is only tested.** That includes what time a page takes it to be, on simulated clocks, and "From now" and the best start are right only if that is. It also includes all that the page draws and words, that each screen starts from the right plan and tries the right walk, "As planned", when "From now" is offered and that it saves nothing, team names, what the history says, the limits on sizes, unsaved work, red light's colors, and what happens in races, lost replies and crashes.

To check all of this, run `stet prove --thorough` and `stet test --thorough --scripts`. The tests need Node 22.15 or later, Python 3, Chromium and a color font for emoji.

## Finding your way
The server is in src/, the page is in site/, and share/ has the beach, walks, turtles and gaps as plain values that both use. NOTES.md has the rules in detail, and AGENTS.md says what to know before you change the code.

The page uses Stet's look, data table, sortable list, dialogs, menus, tabs, toasts, tooltips and icons. Stet has no chart, so that's SVG. It doesn't use `zoomable`, which would carry the chart's axes out of view; `panes`, since the screens scroll, and stack on a phone; or `combobox`, since a marker is just a number and the nights to copy to are quicker to tick than to type. A turtle's pass is chosen by radio buttons, and her numbers have plus and minus buttons, since a phone's own picker and keyboard aren't red. The turtles are a plain list and not a data table, since they have one order and sit in a narrow column.

## Putting it online
Stet's pages are experimental. A release from before turtles refuses data that has them, so take a backup before you upgrade.

For a hosting service, run `stet release --verify --target x86_64-linux-gnu` and then `stet deploy docker`, which adds a Dockerfile and out/backup. Ship everything in out/, and give it these settings. `stet doc DEPLOY BACKUPS` has the rest.
- HOST=0.0.0.0 serves other machines, and PORT is 8080 by default. HOSTS lists the names that people call it by, separated by commas, such as notes.example.com or a router's nas.lan or nas.fritz.box. The server refuses any other, apart from an address or a local name such as localhost.
- STET_BEHIND_PROXY=https says that a proxy in front of it handles TLS. With no proxy, as on a local network, set it to `none`. Passwords and cookies then travel unencrypted.
- DATA is the folder that it saves in, which has to be on a disk that lasts. After the first start, set DATA_THERE=1, so that it won't start empty if that disk is missing. Back it up with `out/backup --from FOLDER --to NEW_FOLDER`, and never with cp.
- ADMIN_EMAIL and ADMIN_PASSWORD add a coordinator. Use an address that's yours, since its mail can reset the password. If no coordinator can sign in, a new address adds another.
- SMTP is the mail relay's HOST:PORT, and SMTP_LOGIN is user:password@HOST if it needs a login. MAIL_FROM is the sender's address, and SITE_URL is where a mail's links lead.
