# Notes
These are the rules that the program has to keep. README.md gives the roles and the known limits.

## Open questions
There are none.

## Rules that must always hold
An indented line isn't one of these. It says how the rule above it works today.

1. Nobody sees the beach, a plan or a turtle until a coordinator has let them in.
2. A marker's gaps run between passes by any team. The first begins at the night's start, and the last runs to its end.
3. Every gap that's longer than the night's limit is shaded, unless rule 20 leaves it out, and no other is.
4. Every stretch that nobody walks, on a night with walks, is named, and no other is.
5. Only a leader or a coordinator changes a plan in any way, and they plan walks only in their own name. Nobody changes someone else's walk, and only its leader or a coordinator removes it.
6. Only a coordinator describes the beach, opens or cancels a night, sets its hours and limit, or approves it.
7. A coordinator approves only the plan and the turtles that they were looking at, by any route.
8. Any change to a night's walks, hours, limit or beach removes its approval.
   - Saving something as it already was is no change, but removing a stop or a landmark and adding the same again is one.
9. A preview changes nothing until the walk's leader saves it.
10. A turtle or a new walk is saved just as its form showed it.
11. Every walk belongs to an open night, and stays between that night's first and last markers. No change to the walk, the hours or the markers' spacing leaves it missing those hours altogether, or running past noon, with its turtles or without.
    - A walk may begin before the night or run past it, but passes outside the night's hours don't count. One that ends just as the night starts, or starts just as it ends, misses it.
    - New hours or a new beach that don't suit a walk are refused, naming the team and the night.
12. A night that has ended never changes, nor do its turtles, and none is opened or set to end in the past.
13. A night's history is written in the name of whoever made the change, and is never rewritten.
14. Only a walk's leader reports or corrects its turtles, and only they or a coordinator withdraw one. None of that ever changes a planned walk or an approval.
15. A reported turtle keeps her marker and time, whatever else changes, until she's withdrawn.
    - A change to a walk or the beach is refused, naming the team and the turtle's time, if the team would no longer arrive at her marker at her time, or she'd be off the beach. The editor says so as it's typed, and meanwhile draws the saved plan. If the changed walk arrives there twice in that minute, she goes with the pass whose number is nearest to the one reported.
    - Removing a walk, by any route, leaves its turtles in the list and on the chart, and they're no cover. Only a coordinator can then withdraw them, in any order. A new walk for that team doesn't take them over.
16. A turtle delays all that her team does after her by just her minutes, and moves nothing earlier, and no other team.
    - Her time is the team's arrival, counting earlier turtles. The team watches that marker for her minutes, and then takes any rest. A stay that would keep it out past noon is refused.
17. Once the server has told a page the time, setting the device's clock doesn't change what that page takes for now.
    - Now is the whole minute on the server's clock, and an open page follows it without a reload.
18. Once someone is disabled or demoted below patrol leader, no walk of theirs counts on a night that hasn't ended, and no more of their walks go than the coordinator agreed to.
    - The walks are removed in the same step and in that coordinator's name, even one that has begun. Enabling or promoting the person brings nothing back.
    - If there are any, the page first says how many, and lets the coordinator cancel. If more would then go, even if none had been counted, nothing changes and they're asked again with the new number. That question also covers any walks that are added meanwhile, so accepting it always works.
19. Until a night has ended, its best start is never one that has passed.
    - It's the start, within two hours either way in steps of five minutes, that leaves the least time over the limit in the whole night, added up over all markers. Of equals, it's the smallest move, and then the earlier. If they've all passed, none is offered.
20. "From now" leaves out a gap only once it has ended, and changes nothing that's saved and nobody else's page.
    - Everyone who sees a night has the switch from its start until it ends. It's off at first, and again if new hours take it away and it comes back.
    - It changes just that screen's chart, figures and table, together with "As planned" or a preview, whose figures are then compared with the rest of the saved night.
    - The chart runs from now to the night's end, across its whole width. A gap that ends just now has ended. One that's under way keeps its real start, its length and its shading, but only the time over the limit that's still to come is counted. A turtle is marked until her minutes are up, at the chart's edge once her time has passed.
21. Nothing that anyone types shows in red light in any color but red.
    - An emoji is a plain red shape there. Red light stays on until it's left, through a reload, a lost signal or a change to the plan.

## Other rules

### The beach and its nights
- Times are Costa Rica's, whatever the device says. A night is named for its evening, and a time before noon means the next morning.
- The markers are evenly spaced, and numbered without a break. A change to the beach applies to every night that hasn't ended.
- Opening a run of nights leaves alone any that are open already.
- A night with no walks can't be approved, and one with walks or turtles can't be canceled. Canceling a night erases its history.
- A beach has up to 400 markers and 12 landmarks, a night up to 12 walks and 100 turtles, and a walk up to 40 stops. Up to 31 nights are opened at once, no more than a year ahead.

### Walks and gaps
- A team is on the beach from its start until the end of its last rest. While it rests it watches that marker, and no other.
- Each pass is rounded from the whole distance walked so far, so rounding doesn't add up.
- Of gaps that are equally long, the one that's named as the longest is at the lowest marker, and then the earliest.
- A team has one walk a night, so two walks on a night can't share a team's name. Names that differ only in case, the kind or number of spaces, or invisible characters are the same.
- A team's, a person's, the beach's or a landmark's name that has only spaces and invisible characters is refused, as a blank one is.
- Copying a walk to several nights does all of them or none.

### Warnings
- The sand between two neighboring markers is walked if some team goes from one to the other, both leaving and arriving within the night's hours, ends included. There's a warning for each unbroken run of unwalked sand, lowest first.
- A leader may have teams out at the same time, and they all count. The night then has one warning for that account, which names each of its walks that overlaps another, in the list's order. A walk that starts just as another ends doesn't overlap it, and an overlap outside the night's hours is still one. These warnings follow those of the sand, in the order of the first walk that each names.
- Everyone who sees a night sees its warnings, below the figures, and they follow a preview or an edit. A week's card says how many there are, if any.

### Unsaved work
- Unsaved work on a walk or the beach is kept on that device until it's saved or discarded, or its author signs out or their session expires.
- "Plan a walk" takes its first values from the night and the beach as it opens. From then on only its leader changes them, in an open form or in unsaved work that's put back. If they no longer suit, saving is refused and the form keeps them. Discarding that work gives fresh values.
- A new walk that's half planned in another tab can be continued in this one, unless a new walk's first values have changed since. It's then only listed, until that tab is closed.

### Turtles
- A leader reports a turtle from their walk's start until its night ends, on the walk's card or its timetable, in red light too. They give the marker, the pass and how long the team stays, from 1 to 240 minutes, with 60 offered.
- An unbroken stay at a marker is one pass. A team that leaves and is back within the same minute has made two.
- The pass has to come later in the walk than its last turtle's, and begin at most 30 minutes ahead of now. It may be outside the night's hours. The nearest to now is offered first, and the earlier of two. That's measured to the whole stay, and not just to the arrival.
- Just one pass is ticked. Opening the form or changing the marker ticks the nearest, and the clock never moves the tick. The nearest is ticked again only if there was none, or no pass on offer begins at the ticked one's time any more.
- Only a walk's latest turtle can be corrected or withdrawn, and only her minutes can be corrected.
- Each report, correction or withdrawal goes in the history. While a night has turtles, its approval reads "Approved as planned".
- Everything that shows or measures a walk counts its turtles. On a night that has some, "As planned" shows just the chart, figures, table and warnings without them.
- The chart marks each turtle, at its edge if she's outside the night's hours, and keeps a held-up team's planned line, fainter. The list of turtles is by time and then marker, under each team's latest name.
- A walk with turtles offers no preview of another start, and a copy of it has none of them.

### Exceptions for an earlier release
- A walk that an earlier release left outside its night's hours, or past noon, stays until it's changed or removed, despite rule 11. It holds up only a change to those hours or to the spacing, and one that runs past noon takes no turtle.
- The walks of someone whom an earlier release disabled or demoted stay, despite rule 18, until a coordinator removes them, or disables or demotes that person again.
- A name that can't be seen, which an earlier release saved, stays, but its walk can't be copied or changed, nor its beach changed, without a new name.
- A page that's still open from an earlier release names no number of walks to remove, so it can't disable or demote someone who has any until it's reloaded.
- A half-planned new walk that an earlier release kept has only what was changed, so the rest comes from the night and the beach as it's put back.
