# Notes

## Open questions
- **Should the week's cards show a night's warnings?** Here only the night's own screen, the editor and Approve do. So a card can say "all within the limit" of a night that has unwalked sand.
- **Should other names have to be visible?** Here only a team's does. A person, the beach or a landmark can still have a name that's just an invisible character.

## Who may do what
A plan shows when the beach is unwatched, which is just what an egg poacher wants to know. So an account alone shows nothing.

| Who | May |
|-|-|
| A visitor | Sign in, or create an account |
| Someone waiting to be let in | See and change their own name and password |
| A volunteer | Also see the beach and every night, and preview another start for any walk |
| A patrol leader | Also plan walks, and change, copy or remove their own |
| A coordinator | Also describe the beach, open and cancel nights, set their hours and limit, approve them, remove any walk, and invite people, let them in or disable them |

## Rules that must always hold
1. Nobody sees the beach or a plan until a coordinator has let them in.
2. A marker's gaps run between passes by any team. The first begins at the night's start, and the last runs to its end.
3. Every gap that's longer than the night's limit is shaded, and no other is.
4. Only a leader or a coordinator changes a plan in any way, and they plan walks only in their own name.
5. Nobody changes someone else's walk. Only its leader or a coordinator removes it.
6. Any change to a night's walks, hours, limit or beach removes its approval.
7. Only a coordinator describes the beach, opens or cancels a night, sets its hours and limit, or approves it.
8. A coordinator approves only the plan that they were looking at, by any route.
9. A preview changes nothing until the walk's leader saves it.
10. Every walk belongs to an open night, and stays between that night's first and last markers.
11. A night that has ended never changes, and none is opened or set to end in the past.
12. No change leaves a walk missing its night's hours altogether, or running past noon, whether it's a change to the walk, the hours or the markers' spacing.
13. A night's history is written in the name of whoever made the change, and is never rewritten.
14. Once someone is disabled or demoted below patrol leader, no walk of theirs counts on a night that hasn't ended.
15. Every stretch that nobody walks, on a night with walks, is named, and no other is.

## Other rules
- Times are Costa Rica's, whatever the device says. A night is named for its evening, and a time before noon means the next morning.
- The markers are evenly spaced, and numbered without a break.
- Each pass is rounded to the nearest minute, from the whole distance walked so far, so rounding doesn't add up. A gap that's less than a minute over the limit may be rounded to within it, and then isn't shaded.
- A gap that's exactly as long as the limit is within it.
- A team is on the beach from its start until the end of its last rest. While it rests it watches that marker, and no other.
- A walk may change until its night ends, even once it has begun, and that also moves the passes that are already past.
- A coordinator may remove a leader's walk, but never edit it.
- A walk may begin before the night or run past it, but passes outside the night's hours don't count. One that ends just as the night starts, or starts just as it ends, misses it.
- A walk that an earlier release left outside its night's hours, or past noon, stays until it's changed or removed. It holds up only a change to those hours or to the spacing.
- The sand between two neighboring markers is walked if some team goes from one to the other, both leaving and arriving within the night's hours, ends included. A night with walks has a warning for each unbroken run of unwalked sand, lowest first.
- A leader may have teams out at the same time, and they all count. The night then has one warning for that account, which names each of its walks that overlaps another, in the list's order. A walk that starts just as another ends doesn't overlap it, and an overlap outside the night's hours is still one. These warnings follow those of the sand, in the order of the first walk that each names.
- Everyone who sees a night sees its warnings, below the figures, and they follow a preview or an edit. Approve repeats them and asks first. They don't affect the shading, the figures or the best start.
- A team has one walk a night, so two walks on a night can't share a team's name. Names that differ only in case, the kind or number of spaces, or invisible characters are the same.
- A team's name that has only spaces and those invisible characters is refused, as a blank one is. One that an earlier release saved stays, but its walk can't be copied or changed without being renamed.
- Disabling someone, or giving them a role below patrol leader, removes their walks from every night that hasn't ended, even a walk that has begun. That happens in the same step and in that coordinator's name, and their walks never cause it to be refused. If there are any, the page first says how many, and lets the coordinator cancel. Enabling or promoting them brings nothing back.
- The walks of someone whom an earlier release disabled or demoted stay, as an exception to rule 14, until a coordinator removes them, or disables or demotes that person again.
- A night keeps only its latest 100 changes. Canceling it erases them.
- Saving something as it already was is no change, and keeps the approval. Removing a stop or a landmark and adding the same again does count as a change.
- A night with long gaps may be approved, after a warning.
- A night with no walks can't be approved, and one with walks can't be canceled.
- A change to the beach applies to every night that hasn't ended. It's refused if a walk on one of them would be left off the beach, or would break rule 12.
- New hours or a new spacing that don't suit a planned walk are refused, naming the team and the night. So to end a night early, a coordinator first removes any walk that would start too late.
- Opening a run of nights leaves alone any that are open already. Copying a walk to several nights does all of them or none.
- The best start is the one, within two hours either way in steps of five minutes, that leaves the least time over the limit, added up over all markers. Of equals, it's the smallest move, and then the earlier.
- Of gaps that are equally long, the one that's named as the longest is at the lowest marker, and then the earliest.
- Unsaved work on a walk or the beach is kept on that device until it's saved or discarded, or its author signs out or their session expires.
- Red light stays on until it's left, through a reload, a lost signal or a change to the plan. Nothing is kept for use offline, so a reload with no signal shows the browser's own error page.
- A beach has up to 400 markers and 12 landmarks, a night up to 12 walks, and a walk up to 40 stops. Up to 31 nights are opened at once, no more than a year ahead.
