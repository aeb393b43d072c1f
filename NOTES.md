# Notes

## Rules that must always hold
1. Our week is called covered only when every child has a named caregiver for every minute. Whoever is named is really there: with the child, not at work or in a meeting, and not somewhere else with another child.
2. Nobody is expected to travel faster than the table allows.
3. Between otherwise equal fixes, the parent whose running total is less is suggested first, or is asked for more if a fix needs both.
4. Nothing gets into our plan, from a fix or from the book, unless today's file allows it. No fixed meeting moves, no nursery stays open past its limit, and no helper is asked for hours that they didn't offer.
5. No plan takes a parent from work that they haven't given up, or a helper from home outside the hours asked for. Nobody skips a meeting, and no child skips a session.
6. The queue shows every uncovered minute and no other. We aren't shown a problem in a week that we could cover as it stands, as by a school run within the table.
7. A fix does what it said it would, and the printed plan is the one that was checked.
8. The order in which we write our meetings doesn't change whether fix 1 solves a problem, or the work that it costs to.
9. The tally is the working time that each of us has given up under the arrangements that stand, with no minute counted twice.
10. After every choice, no arrangement in our plan is needless. Dropping a needless one never uncovers a child.
11. We can take back any arrangement that stands, and it stays out of our plan and tally until we undo that or choose it again. One `u` gives the same arrangements, in the same order, with the same tally and daily plan as before.
12. Opening a finished week again, with its file unchanged, gives the same arrangements, tally and daily plan. However often we finish a week, it counts once.
13. Every arrangement in the week's entry is listed as already arranged or to cancel, and never both.
14. A printed plan never replaces a book.

## Other rules

### The week's file
- The `week` line may be anywhere in the file. A wrong or a second one is refused even without `--book`.
- A comment is a line that starts with #, or the rest of a line from a # with a space on each side. So "Sprint #4" is a title, and "Room #4" a caregiver.
- Punctuation ends a whole word in a caregiver's name. With a helper Gran and a parent Ana, "Gran's", "(Gran)" and "Ana-Maria" are all refused. A place that stands in for a caregiver isn't checked.
- A file is refused if a parent's meetings, a parent's working hours or a child's sessions leave too little time for the direct trip, even if a school run would join them. No fix moves or extends one that close. A parent's entries at the same place may overlap.
- A parent or helper who is named on an `attends` line is held for the session's longest hours, `extends` included. That time isn't in the tally. The file is refused if their own calendar leaves no time for it, or if the name is a child's.

### The ends of the week
- The week runs from Monday 0:00, nights and weekend included, and hours past its end are cut off.
- Someone who is free starts the week at Home, or at their first commitment if they couldn't get there in time. They end it wherever they're needed.
- A helper's trip beyond either end isn't counted in the time that they're asked for.

### Care and travel
- School and nursery hours are exact. No child arrives late or is collected early, and a fix can only lengthen the hours.
- An adult can have any number of children, and may bring them all on a trip. A parent who is working can have none, even at Home or on the way to a meeting in working hours.
- A handoff takes no time. One adult hands a child to another only at Home, which is also where a helper looks after them.
- A listed travel time is used as it stands. A call at Home counts as a run's stop for a child if one is brought or fetched, or has nobody else there.
- If something has to be left uncovered, the plan misses as few trips as it can, and then as few minutes. Each child's minutes count separately.

### Finding fixes
- Every extension on a problem's day is tried, and so is moving any one meeting, from any day. Other moves, time off and helpers are looked for within twice the longest trip of it. If there's no extension or nearby fix, each stretch of work or of a helper's offer on that day is tried, before any pair of adults. If one of a pair turns out not to be needed, the fix has the other alone.
- A meeting moves in steps of 15 minutes from the start of its `moves` hours, never onto another meeting or time off, and only to where all of it is inside the week. One that's listed for several days stays on its own day.
- Of the slots that help the children equally, a meeting moves to one at which the whole fix costs least work, time off included. If a fix moves several, that holds for each with the others where they are.
- A session is extended in steps of 5 minutes, or to its limit.
- A fix is offered only if it leaves less of the week uncovered. One that solves only part of a problem, or uncovers another time, says so.
- A fix costs more work so as to help another child too, if their gaps overlap, and the cheaper fix for the selected problem alone isn't listed. But one move that solves the problem is always offered, whether that parent's other fix costs more or less.

### Ranking fixes
- Fixes are ranked by the minutes that they leave unsolved, then work given up, the week's uncovered minutes, a helper's time, extra school or nursery time, and meetings moved. The best nine are shown.
- Two fixes are "otherwise equal" only if they tie on all of those. So a parent who would lose 30 minutes comes before one who would lose 35, whatever the running totals say. Without a book, the running total is the tally.

### The tally
- The trips to and from a meeting that isn't moved, or is free to move, aren't work given up, even if the parent goes on to a pickup and not back to work.
- A moved meeting costs the same beside another meeting as anywhere else, even if the parent really comes from that one and not from work.
- A fix that moves a meeting a second time says the working minutes that aren't in the tally yet. Afterward the tally has only those of the new time.

### Dropping and taking back
- When arrangements are dropped, the work that one costs is what the tally would fall by without it.
- Moving a meeting again drops its earlier move before any other arrangement is judged.
- Time off or a move that goes with a taken-back move goes whole, so all the time that it covered may be uncovered again, even outside the meeting.
- After taking back, a minute is newly uncovered if that child had a caregiver in it before the key. Undoing it returns to the problem that was selected.

### The book
- Time off doesn't come back for someone who is now a helper, nor a request for someone who is now a parent.
- An extension is no longer needed if the session's usual hours now reach just that time, and no longer possible if they go past it.
- A move or an extension comes back at its booked time, even if that's no longer on one of the steps of 15 or 5 minutes.
- Moves come back oldest first, each with those that it needs to make room for it. Time off has no such say, as it's judged after the moves.
- If no arrangement stands once a week is opened, there's nothing to undo.
- A booked arrangement that's undone, or taken back, and chosen again is as old as the new choice. That's its place in "Already arranged", and in the book.
- "In all" counts every earlier week in the book, even one with problems left, or with other parents' names.

### The plan's words
- "To arrange" has a line for each choice, and the other two lists a line for each arrangement. The summary says "Nothing to arrange" only if all three are empty.
- "To arrange" gives each move from the time in the week's file, and has nothing for a meeting that's back there.
- Nobody hands a child to themselves, or collects one from themselves. If the caregiver stays the same as a session starts or ends, the plan says who has the child, or takes them on.
- A trip across midnight is listed when it sets out, and as "on the way" at the top of the next day.

### Saving and exiting
- The week's file is never changed, so without a book, choices don't outlast the sitting.
- `q` reads the book again as it saves, so it keeps a week that another sitting has saved meanwhile, and leaves alone a book that's been damaged meanwhile. Of two sittings on one week, the last to finish is kept.
- A book with no bytes in it counts as cut short.
- `q` looks at the `--out` file again as it saves. If that has become a book meanwhile, the plan is only printed, and the exit code is 1. An `--out` file that can't be read is refused, since it may be a book.
- If one of the book and the `--out` file can't be saved, the other still is.
- The exit code is 0 after `q`, even with problems left, 1 for a file or a terminal that can't be used, 2 for a wrong command line and 130 after Ctrl-C. SIGTERM ends a sitting by that signal, with nothing printed or saved.

### Speed
- With three children and a helper, a key takes under a second. The one exception is the slow key that README.md admits, with forty flexible meetings on one day.
- The time that six schools take is accepted, and the two rare missed fixes that the tests pin aren't worth a slower key.
