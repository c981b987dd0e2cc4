# Reviews

## 2027-01-08, of 445e49f
Three bugs, all in the page. No wrong figure was found while the page had the right time, and no way to see or change what isn't one's own.

### What was tried
- 60 random nights with 117 turtles, on the built server and in Chromium, against a separate model that goes marker by marker and minute by minute. The figures, number of shaded gaps, unwalked sand, turtles marked and best start all agreed, for the whole night, "From now", "As planned" and a preview.
- A stranger, a restart after a kill, data from the first release, a report that's sent again after its reply was lost, a late reply with the server's time, two edits of one walk, an old draft, a plan that changes behind Approve's question, and a night that ends on an open page.
- Odd names, numbers and dates, another time zone and language, a reload in red light on a slow line, and 600 random presses.
- 400 markers, 12 walks and 100 turtles: a night draws in under a second, and a week in about two. A night contrived to have 14,630 shaded gaps took 29 s.

### Bugs
**1. If a device's clock is set while a night is open, the page's "now" goes wrong by as much, and stays wrong.**
- Input: the night of TICKET.md's case 5. At 22:10, open it on a device whose clock is an hour fast, turn on "From now", and preview Sur. All is right so far. With the page still in view, the device's clock is put right, as a phone's is when it finds a network. (This was done in Chromium, by shifting `Date.now`.)
- Right answer: at 22:11 the chart starts at 22:11, and the best start is 22:30. Now is the server's minute (NOTES.md), a best start has never passed (rule 21), and README.md says that the device's clock counts only until the server has answered.
- What it did: at 22:11 the chart started at 21:11, the figures were 2 h 10 min, 11 of 11 and 7 h 20 min in place of 1 h 20 min, 0 of 11 and 0 min, and it advised "Best start: 21:15". At 22:13 it was still an hour out, with no warning.
- With a clock that had been two hours slow, the page took the night to be over at 22:11. "From now" and Norte's "Report a turtle" both went, and it advised "Best start: 21:00".

**2. A coordinator can agree to remove one walk, and remove three.**
- Input: Ana has a walk on March 1. The coordinator chooses "Disable the account" for her. While the question is up, Ana copies that walk to March 2 and 3. After 15 seconds, the coordinator presses "Remove 1 walk".
- Right answer: they're told that 3 walks will go, and can cancel. The page "first says how many" (NOTES.md), and nothing brings the walks back.
- What it did: the question still read "1 walk will go for good", and the press removed the copies too, without a word.

**3. The chart says "a team is here" where there's none, once the hours have changed.**
- Input: markers 0 to 10, 100 m apart, and a night from 20:00 to 22:00. Its only walk goes from marker 0 at 20:00 to marker 10, at 3.0 km/h, so it ends at 20:20. On a phone, tap marker 5 at 21:45, which reads "Marker 5: unvisited 20:10–22:00 (1 h 50 min)". The coordinator then ends the night at 21:30.
- Right answer: the gap that's left, 20:10–21:30, or no reading. Nobody is on the beach at 21:45.
- What it did: "Marker 5: a team is here at 21:45", which was still there five minutes later. A spot that's chosen by the arrow keys does the same if the night's start is moved past it.

### For the owner to decide
README.md or NOTES.md names each of these, so none is a bug. Only the first is still an open question, and the others are here since each can hide a gap.
- **"From now" counts a gap that's under way from its real start.** So the longest gap can be mostly in the past. Cutting it at now would make a marker that's long overdue look safe, so I'd keep it.
- **A start that has passed can be saved, which rewrites what happened.** At 21:30, moving a finished walk from 20:00 to 20:50 took the time over the limit from 9 h 10 min to 1 h, though nobody walked again.
- **Someone whom an earlier release disabled still counts as cover.** After an upgrade, their night read "Approved" and 0 of 11 markers over the limit, with no warning.
- **The sand only has to be walked once, and passes are rounded.** Two teams that rest all night at markers 1 km apart, after one crossing at 20:00, get no shading or warning. That crossing takes 19 min 21 s, and counts as within a limit of 19 minutes.
