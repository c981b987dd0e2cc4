# Reviews

## 2027-01-08, of 445e49f
Three bugs, all in the page. No wrong figure was found while the page had the right time, and no way to see or change what isn't one's own.

### What was tried
- 60 random nights with 117 turtles, on the built server and in Chromium, against a separate model that goes marker by marker and minute by minute. The figures, number of shaded gaps, unwalked sand, turtles marked and best start all agreed, for the whole night, "From now", "As planned" and a preview.
- A stranger, a restart after a kill, data from the first release, a report that's sent again after its reply was lost, a late reply with the server's time, two edits of one walk, an old draft, a plan that changes behind Approve's question, and a night that ends on an open page.
- Odd names, numbers and dates, another time zone and language, a reload in red light on a slow line, and 600 random presses.
- 400 markers, 12 walks and 100 turtles: a night draws in under a second, and a week in about two. A night contrived to have 14,630 shaded gaps took 29 s.

### Bugs
**1. If a device's clock is set while a night is open, the page's "now" goes wrong by as much, and stays wrong.**
- Input: the night of TICKET.md's case 5. At 22:10, open it on a device whose clock is an hour fast, turn on "From now", and preview Sur. All is right so far. With the page still in view, the device's clock is put right, as a phone's is when it finds a network. (This was done in Chromium, by shifting `Date.now`.)
- Right answer: at 22:11 the chart starts at 22:11, and the best start is 22:30. Now is the server's minute (NOTES.md), a best start has never passed (rule 21), and README.md says that the device's clock counts only until the server has answered.
- What it did: at 22:11 the chart started at 21:11, the figures were 2 h 10 min, 11 of 11 and 7 h 20 min in place of 1 h 20 min, 0 of 11 and 0 min, and it advised "Best start: 21:15". At 22:13 it was still an hour out, with no warning.
- With a clock that had been two hours slow, the page took the night to be over at 22:11. "From now" and Norte's "Report a turtle" both went, and it advised "Best start: 21:00".

**2. A coordinator can agree to remove one walk, and remove three.**
- Input: Ana has a walk on March 1. The coordinator chooses "Disable the account" for her. While the question is up, Ana copies that walk to March 2 and 3. After 15 seconds, the coordinator presses "Remove 1 walk".
- Right answer: they're told that 3 walks will go, and can cancel. The page "first says how many" (NOTES.md), and nothing brings the walks back.
- What it did: the question still read "1 walk will go for good", and the press removed the copies too, without a word.

**3. The chart says "a team is here" where there's none, once the hours have changed.**
- Input: markers 0 to 10, 100 m apart, and a night from 20:00 to 22:00. Its only walk goes from marker 0 at 20:00 to marker 10, at 3.0 km/h, so it ends at 20:20. On a phone, tap marker 5 at 21:45, which reads "Marker 5: unvisited 20:10–22:00 (1 h 50 min)". The coordinator then ends the night at 21:30.
- Right answer: the gap that's left, 20:10–21:30, or no reading. Nobody is on the beach at 21:45.
- What it did: "Marker 5: a team is here at 21:45", which was still there five minutes later. A spot that's chosen by the arrow keys does the same if the night's start is moved past it.

### For the owner to decide
README.md or NOTES.md names each of these, so none is a bug. Only the first is still an open question, and the others are here since each can hide a gap.
- **"From now" counts a gap that's under way from its real start.** So the longest gap can be mostly in the past. Cutting it at now would make a marker that's long overdue look safe, so I'd keep it.
- **A start that has passed can be saved, which rewrites what happened.** At 21:30, moving a finished walk from 20:00 to 20:50 took the time over the limit from 9 h 10 min to 1 h, though nobody walked again.
- **Someone whom an earlier release disabled still counts as cover.** After an upgrade, their night read "Approved" and 0 of 11 markers over the limit, with no warning.
- **The sand only has to be walked once, and passes are rounded.** Two teams that rest all night at markers 1 km apart, after one crossing at 20:00, get no shading or warning. That crossing takes 19 min 21 s, and counts as within a limit of 19 minutes.

## 2027-01-08, again, of a4f80ea
Three more bugs, all in the page. The first saves a wrong answer without warning. The code hasn't changed since the review above, so its three bugs still stand.

### What was tried
This looked where that review didn't: at the forms, accounts, red light's colors and running the server. It used scenes, and the built server with Chromium. Apart from the bugs below, these held:
- The report form by touch, with no signal, and sent again after a long outage. A start that's saved just as a turtle is reported. A double press of Approve, and the browser's Back while a question is up.
- Drafts with moved, removed and blank stops, one whose session expired, and two coordinators who edit the landmarks at once. On a shared computer: signing out, in another tab or with no signal, being disabled, and then pressing Back.
- Invitations that are repeated, are for a member's address or are for someone who's then disabled. A changed password, restarts with other values of ADMIN_EMAIL, and several forms of SITE_URL.
- A saved log that's cut short, which the server either mends, and says so, or refuses.
- Red light, pixel by pixel, with a form, a question, a mistake and no signal.
- 400 markers and 12 walks of 40 stops: a preview opens in 1.4 s, and the editor follows a change in under half a second.

`stet release` passes. Its `--verify`, `stet deploy docker` and so out/backup weren't tried, since this machine lacks the tools that they need.

### Bugs
**1. The report form shows one pass as ticked, and saves the turtle at another.**
- Input: markers 0 to 10, 100 m apart. Ana's Norte leaves marker 0 at 20:00 at 3.0 km/h, rests 10 minutes at marker 10, and goes back to marker 0. At 20:29 she presses "Report a turtle", which offers marker 10 with "20:20–20:30 (pass 1)" ticked. She taps that pass, and then the marker's minus button. The form now has marker 9, with "20:18 (pass 1)" ticked and "20:32 (pass 2)" not. She presses "Report".
- Right answer: a turtle at marker 9 at 20:18, since the leader gives the pass (NOTES.md), and that's the one that's ticked.
- What it did: it saved her at 20:32, without a word, so everyone's chart, figures and timetable counted the wrong pass. Tapping "20:18 (pass 1)" again before "Report" didn't help.
- The clock alone does it too. At 20:25, choose marker 4 and tap "20:08 (pass 1)", which is ticked already. At 20:26 it's still ticked, but "Report" saves her at 20:42, 34 minutes out.
- Both were seen in a scene, and in Chromium at another hour. It happens by touch or mouse, in red light or not.

**2. A half-planned walk is changed, or can't be continued, once a coordinator changes the night or the beach.**
- Input: a night starts at 20:00. Under "Plan a walk", Ana enters a team, a rest and a third stop, and tries a start of 21:00 before settling on 20:00. The form reads "20:00–20:55", and she leaves it unsaved. The coordinator moves the night's start to 19:00. Ana comes back, and presses "Save the walk".
- Right answer: a walk that starts at 20:00, which still suits the night, or a word that it has been moved. Unsaved work is kept until it's saved or discarded (NOTES.md).
- What it did: under "You typed this earlier", the form had a start of 19:00, and that was saved. The start also moves, with no warning, if she stays in the editor meanwhile.
- If the coordinator extends the beach from marker 10 to 20 instead, an open editor's first turn moves from 10 to 20, and is saved so. If she had left with that stop's rest changed, the whole form goes back to "Ana's team" and its defaults, and what she typed is only quoted, under "These couldn't be put back".

**3. An emoji in a name keeps its own colors in red light.**
- Input: a team called "Norte 🐢", and landmarks "Station 🏠" and "White post ⚪" at its stops. Open its timetable in red light.
- Right answer: nothing but red on black, since white light turns a turtle back, and those names are accepted.
- What it did: in Chromium, the turtle was green and yellow, and the house and the circle were white, at each of their stops. Each is only the size of a letter.

### For the owner to decide
None of these is a bug, and the review above doesn't list them. README.md or NOTES.md names the first three.
- **A turtle that's met in a night's last minutes may never be recorded.** When the night ended, a half-filled report form closed, and a correction was refused, though the team was still out. With no signal until then, she's lost for good.
- **A reload with no signal turns red light into a white screen,** which is the browser's own error page.
- **A leader can empty a night's history of all else, and keep its approval.** 100 corrections of one turtle, sent by a script, pushed out who had planned the walk and the approval's entry.
- **Anyone can take another's name, and the history follows.** Once Ana had renamed herself "Coordinator", an ended night gave that name for her walk and her changes. The history shows nothing that tells the two apart.
