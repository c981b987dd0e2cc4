# Notes

## Open questions
- **What should a page take for now when it wakes with no signal?** It can't tell a sleep from a clock that was set, so rule 23 wins: it ignores the device's clock, and may be behind by as long as it slept until the signal returns. Trusting that clock across a sleep would usually be right, but would break the rule for anyone who sets it with no signal.

## Who may do what
A plan shows when the beach is unwatched, which is just what an egg poacher wants to know. So an account alone shows nothing.

| Who | May |
|-|-|
| A visitor | Sign in, or create an account |
| Someone waiting to be let in | See and change their own name and password |
| A volunteer | Also see the beach, every night and its turtles, and preview another start for any walk that has none |
| A patrol leader | Also plan walks, and change, copy or remove their own, and report, correct or withdraw their own teams' turtles |
| A coordinator | Also describe the beach, open and cancel nights, set their hours and limit, approve them, remove any walk, withdraw any team's turtle, and invite people, let them in or disable them |

## Rules that must always hold
1. Nobody sees the beach, a plan or a turtle until a coordinator has let them in.
2. A marker's gaps run between passes by any team. The first begins at the night's start, and the last runs to its end.
3. Every gap that's longer than the night's limit is shaded, and no other is. "From now" leaves one out only once it has ended.
4. Only a leader or a coordinator changes a plan in any way, and they plan walks only in their own name.
5. Nobody changes someone else's walk. Only its leader or a coordinator removes it.
6. Any change to a night's walks, hours, limit or beach removes its approval.
7. Only a coordinator describes the beach, opens or cancels a night, sets its hours and limit, or approves it.
8. A coordinator approves only the plan and the turtles that they were looking at, by any route.
9. A preview changes nothing until the walk's leader saves it.
10. Every walk belongs to an open night, and stays between that night's first and last markers.
11. A night that has ended never changes, nor do its turtles, and none is opened or set to end in the past.
12. No change leaves a walk missing its night's hours altogether, or running past noon, whether it's a change to the walk, the hours or the markers' spacing. That goes for the walk both with its turtles and without.
13. A night's history is written in the name of whoever made the change, and is never rewritten.
14. Once someone is disabled or demoted below patrol leader, no walk of theirs counts on a night that hasn't ended.
15. Every stretch that nobody walks, on a night with walks, is named, and no other is.
16. A reported turtle keeps her marker and time, whatever else changes, until she's withdrawn.
17. A turtle delays all that her team does after her by just her minutes, and moves nothing earlier, and no other team.
18. Reporting, correcting or withdrawing a turtle never changes a planned walk or an approval.
19. Only a walk's leader reports or corrects its turtles. Only they or a coordinator withdraw one.
20. "From now" changes nothing that's saved, and nobody else's page. With it off, the chart, figures and table are the whole night's.
21. Until a night has ended, its best start is never one that has passed.
22. A turtle or a new walk is saved just as its form showed it.
23. Once the server has told a page the time, setting the device's clock doesn't change what that page takes for now.
24. Disabling or demoting someone removes no more walks than the coordinator agreed to.
25. Nothing that anyone types shows in red light in any color but red.

## Other rules
- Times are Costa Rica's, whatever the device says. A night is named for its evening, and a time before noon means the next morning.
- Now is the whole minute on the server's clock, and an open page follows it without a reload.
- The markers are evenly spaced, and numbered without a break.
- Each pass is rounded to the nearest minute, from the whole distance walked so far, so rounding doesn't add up. A gap that's less than a minute over the limit may be rounded to within it, and then isn't shaded.
- A gap that's exactly as long as the limit is within it.
- A team is on the beach from its start until the end of its last rest. While it rests it watches that marker, and no other.
- A walk may change until its night ends, even once it has begun, and that also moves the passes that are already past, unless it would move a turtle.
- A coordinator may remove a leader's walk, but never edit it.
- A walk may begin before the night or run past it, but passes outside the night's hours don't count. One that ends just as the night starts, or starts just as it ends, misses it.
- A walk that an earlier release left outside its night's hours, or past noon, stays until it's changed or removed. It holds up only a change to those hours or to the spacing, and one that runs past noon takes no turtle.
- The sand between two neighboring markers is walked if some team goes from one to the other, both leaving and arriving within the night's hours, ends included. A night with walks has a warning for each unbroken run of unwalked sand, lowest first.
- A leader may have teams out at the same time, and they all count. The night then has one warning for that account, which names each of its walks that overlaps another, in the list's order. A walk that starts just as another ends doesn't overlap it, and an overlap outside the night's hours is still one. These warnings follow those of the sand, in the order of the first walk that each names.
- Everyone who sees a night sees its warnings, below the figures, and they follow a preview or an edit. A week's card says how many there are, if any. Approve repeats them and asks first. They don't affect the shading, the figures or the best start.
- A team has one walk a night, so two walks on a night can't share a team's name. Names that differ only in case, the kind or number of spaces, or invisible characters are the same.
- A team's, a person's, the beach's or a landmark's name that has only spaces and those invisible characters is refused, as a blank one is. One that an earlier release saved stays, but its walk can't be copied or changed, nor its beach changed, without a new name.
- Disabling someone, or giving them a role below patrol leader, removes their walks from every night that hasn't ended, even a walk that has begun. That happens in the same step and in that coordinator's name. If there are any, the page first says how many, and lets the coordinator cancel. Enabling or promoting them brings nothing back.
- If more walks would go than the coordinator was told of, even if that was none, nothing changes and they're asked again, with the new number. That question also covers any walks that are added meanwhile, so accepting it always works. A page from an earlier release names no number, so it can't remove any until it's reloaded.
- The walks of someone whom an earlier release disabled or demoted stay, as an exception to rule 14, until a coordinator removes them, or disables or demotes that person again.
- A night keeps only its latest 100 changes. Canceling it erases them.
- Saving something as it already was is no change, and keeps the approval. Removing a stop or a landmark and adding the same again does count as a change.
- A night with long gaps may be approved, after a warning.
- A night with no walks can't be approved, and one with walks or turtles can't be canceled.
- A change to the beach applies to every night that hasn't ended. It's refused if a walk on one of them would be left off the beach, or would break rule 12, or if it would move a turtle.
- New hours or a new spacing that don't suit a planned walk are refused, naming the team and the night. So to end a night early, a coordinator first removes any walk that would start too late.
- Opening a run of nights leaves alone any that are open already. Copying a walk to several nights does all of them or none.
- The best start is the one, within two hours either way in steps of five minutes, that leaves the least time over the limit, added up over all markers. Of equals, it's the smallest move, and then the earlier. The scores are the whole night's, with "From now" on or off.
- Until a night has ended, the best start is chosen only from those that are now or later, and if there's none, none is offered. A start that has passed can still be previewed and saved.
- Of gaps that are equally long, the one that's named as the longest is at the lowest marker, and then the earliest.
- "Plan a walk" takes its first values from the night and the beach as it opens. From then on only its leader changes them, in an open form or in unsaved work that's put back. If they no longer suit, saving is refused and the form keeps them. Discarding that work gives fresh values.
- A new walk that's half planned in another tab can be continued in this one, unless a new walk's first values have changed since. It's then only listed, until that tab is closed. One that an earlier release kept has only what was changed, so the rest comes from the night and the beach as it's put back.
- Unsaved work on a walk or the beach is kept on that device until it's saved or discarded, or its author signs out or their session expires.
- In red light an emoji is a plain red shape. It has its own colors everywhere else.
- Red light stays on until it's left, through a reload, a lost signal or a change to the plan. Nothing is kept for use offline, so a reload with no signal shows the browser's own error page.
- A beach has up to 400 markers and 12 landmarks, a night up to 12 walks and 100 turtles, and a walk up to 40 stops. Up to 31 nights are opened at once, no more than a year ahead.

## Turtles
- A leader reports a turtle from their walk's start until its night ends, on the walk's card or its timetable, in red light too. They give the marker, the pass and how long the team stays, from 1 to 240 minutes, with 60 offered.
- An unbroken stay at a marker is one pass. A team that leaves and is back within the same minute has made two.
- The pass has to come later in the walk than its last turtle's, and begin at most 30 minutes ahead of now. It may be outside the night's hours. The nearest to now is offered first, and the earlier of two. That's measured to the whole stay, and not just to the arrival.
- Just one pass is ticked. Opening the form or changing the marker ticks the nearest, and the clock never moves the tick. The nearest is ticked again only if there was none, or no pass on offer begins at the ticked one's time any more.
- A turtle's time is the team's arrival, counting earlier turtles. The team watches that marker for her minutes, and then takes any rest. A slip past noon is refused.
- Only a walk's latest turtle can be corrected or withdrawn, and only her minutes can be corrected.
- Each report, correction or withdrawal goes in the history. While a night has turtles, its approval reads "Approved as planned".
- The chart, figures, table, warnings, walks' cards, timetables, week's cards, previews, editor, best start and Approve's question all count the turtles.
- The chart marks each turtle, at its edge if she's outside the night's hours, and keeps a held-up team's planned line, fainter. The list of turtles is by time and then marker, under each team's latest name.
- On a night with turtles, "As planned" shows the chart, figures, table and warnings without them, and changes nothing else.
- A change to a walk or the beach is refused, naming the team and the turtle's time, if the team would no longer arrive at a turtle's marker at her time, or she'd be off the beach. The editor says so as it's typed, and meanwhile draws the saved plan. If the changed walk arrives there twice in that minute, she goes with the pass whose number is nearest to the one reported.
- A walk with turtles offers no preview of another start, and a copy of it has none of them.
- Removing a walk, by any route, leaves its turtles in the list and on the chart, and they're no cover. Only a coordinator can then withdraw them, in any order. A new walk for that team doesn't take them over.

## From now
- From a night's start until it ends, everyone who sees it has a "From now" switch, which is off at first. Outside those hours there's no switch, and the whole night shows. If new hours take the switch away, it comes back off.
- While it's on, the chart runs from now to the night's end, across its whole width. The chart, figures and table leave out each gap that has ended, even one that ends just now, and count only the time over the limit that's still to come.
- Until it ends, a gap that's under way keeps its real start, its length and its shading.
- A turtle is then marked until her minutes are up, at the chart's edge once her time has passed. She stays in the list.
- It works together with "As planned". In a preview, the figures are compared with the rest of the night as it's saved.
- It doesn't affect the warnings, editor, timetables, week's cards, best start or Approve's question.
