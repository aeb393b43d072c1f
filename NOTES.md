# Notes

## Rules that must always hold
1. Our week is called covered only when every child has a named caregiver for every minute.
2. Whoever is named is really there: with the child, not at work or in a meeting, and not somewhere else with another child.
3. Nobody is expected to travel faster than the table allows.
4. Between otherwise equal fixes, the parent whose running total is less is suggested first, or is asked for more if a fix needs both.
5. No fix moves a fixed meeting, keeps a nursery open past its limit, or asks a helper for hours that they didn't offer.
6. We aren't shown a problem in a week that we could cover as it stands, as by a school run within the table, and a fix does what it said it would.
7. The tally is the working time that each of us has given up under the arrangements that stand, with no minute counted twice.
8. No plan takes a parent from work that they haven't given up, or a helper from home outside the hours asked for. Nobody skips a meeting, and no child skips a session.
9. The queue shows every uncovered minute and no other, and the printed plan is the one that was checked.
10. After every choice, no arrangement in our plan is needless.
11. Dropping an arrangement never uncovers a child.
12. Opening a finished week again, with its file unchanged, gives the same arrangements, tally and daily plan. However often we finish a week, it counts once.
13. Nothing from the book gets into our plan unless today's file allows it.
14. Every arrangement in the week's entry is listed as already arranged or to cancel, and never both.
15. We can take back any arrangement that stands, and it stays out of our plan and tally until we undo that or choose it again.
16. One `u` after taking back gives the same arrangements, in the same order, with the same tally and daily plan as before.
17. A printed plan never replaces a book.
18. The order in which we write our meetings doesn't change whether fix 1 solves a problem, or the work that it costs to.

## Other rules
- The week runs from Monday 0:00 to Sunday 24:00, nights and weekend included. Hours past its end are cut off, and someone who couldn't get from Home to their first commitment in time starts the week there.
- Someone who is free is at Home at the very start of the week, and wherever they're needed at its very end. A helper who is asked from Monday 0:00, or until Sunday 24:00, is asked for those hours "plus any travel" beyond them. That trip isn't counted, or checked against their offer.
- School and nursery hours are exact. No child arrives late or is collected early, and a fix can only lengthen the hours.
- One adult hands a child to another only at Home, which is also where a helper looks after them.
- A parent who is working can't have a child, even at Home or on the way to a meeting in working hours.
- The trips to and from a meeting that isn't moved, or is free to move, aren't work given up, even if the parent goes on to a pickup and not back to work.
- A moved meeting that lands beside another meeting costs the same as anywhere else: its working minutes, with the trips from work and back, even if the parent really comes from the other meeting.
- A fix that moves a meeting a second time says the working minutes that aren't in the tally yet. Afterward the tally has only those of the new time.
- Of the slots that help the children equally, a meeting moves to one at which the whole fix costs least work, time off included. If a fix moves several, that holds for each with the others where they are.
- An adult can have any number of children, and may bring them all on a trip. A handoff takes no time.
- A listed travel time is used as it stands. A run that stops for children counts whenever each of its trips fits, however slow the direct way is. A call at Home is such a stop if a child is brought or fetched, or has nobody else there. The search doesn't look for a quicker detour that stops for no child.
- A file is refused if a parent's meetings, a parent's working hours or a child's sessions leave too little time for the direct trip, even if a school run would join them, and no fix moves or extends one that close. A parent's entries at the same place may overlap.
- A parent or helper who is named on an `attends` line is held for the session's longest hours, `extends` included. That time isn't in the tally. The file is refused if their own calendar leaves no time for it, or if the name is a child's.
- If something has to be left uncovered, the plan misses as few trips as it can, and then as few minutes. Each child's minutes count separately.
- Fixes are ranked by the minutes that they leave unsolved, then work given up, the week's uncovered minutes, a helper's time, extra school or nursery time, meetings moved, and last the running total, which without a book is the tally. The best nine are shown.
- Two fixes are "otherwise equal" when they leave as many minutes uncovered and cost exactly as much in total. So a parent who would lose 30 minutes comes before one who would lose 35, whatever the running totals say.
- A fix costs more work so as to help another child too, if their gaps overlap. The cheaper fix for the selected problem alone isn't listed, unless it's one move.
- Each meeting whose move solves a problem by itself is offered, at its cheapest such slot, even if that parent has a cheaper fix. The meeting may be on any day.
- A fix is offered only if it leaves less of the week uncovered. One that solves only part of a problem, or uncovers another time, says so.
- When arrangements are dropped, the work that one costs is what the tally would fall by without it.
- Moving a meeting again drops its earlier move before any other arrangement is judged. "To arrange" gives each move from the time in the week's file, and has nothing for a meeting that's back there.
- Every extension on a problem's day is tried. Other moves, time off and helpers are looked for within twice the longest trip of it. If there's no fix, each stretch of work or of a helper's offer on that day is tried too, and then each pair of adults. If one of a pair turns out not to be needed, the fix is offered with the other alone.
- The two rare missed fixes that the tests pin aren't worth a slower key, and the time that six schools take can stay. With three children and a helper, a key takes under a second, except with forty flexible meetings on one day.
- Nobody hands a child to themselves, or collects one from themselves. If the caregiver stays the same as a session starts or ends, the plan says who has the child, or takes them on.
- A trip across midnight is listed when it sets out, and as "on the way" at the top of the next day.
- A meeting moves in steps of 15 minutes from the start of its `moves` hours, never onto another meeting or time off, and only to where all of it is inside the week. One that's listed for several days stays on its own day.
- A session is extended in steps of 5 minutes, or to its limit.
- Without a book, choices don't outlast the sitting. The week's file is never changed.
- The `week` line may be anywhere in the file. A wrong or a second one is refused even without `--book`.
- A book with no bytes in it is cut short, and one that's been edited by hand is damaged.
- `q` reads the book again as it saves, so it keeps a week that another sitting has saved meanwhile, and leaves alone a book that's been damaged meanwhile. Of two sittings on one week, the last to finish is kept.
- `q` looks at the `--out` file again as it saves. If that has become a book meanwhile, the plan is only printed, and the exit code is 1. An `--out` file that can't be read is refused, since it may be a book.
- If one of the book and the `--out` file can't be saved, the other still is.
- Time off doesn't come back for someone who is now a helper, nor a request for someone who is now a parent.
- An extension is no longer needed if the session's usual hours now reach just that time, and no longer possible if they go past it.
- A move or an extension comes back at its booked time, even if that's no longer on one of the steps of 15 or 5 minutes.
- An arrangement from the book that's undone, or taken back, and chosen again is as old as the new choice. That's its place in "Already arranged", and in the book.
- Moves come back from the book oldest first, each with those that it needs to make room for it. So if an old one needs a new one, which now clashes with a third, the oldest of the three decides, even if that keeps the newer of the two that clash. Time off has no such say: it's judged after the moves.
- If a move is taken back, time off or another move that has the meeting's written time goes too, whole, as "No longer possible". The time that it covered may be uncovered again, even outside the meeting. Rule 11 is about needless arrangements alone.
- Each end of a session is its own arrangement, so taking back one extension leaves the other.
- After taking back, a minute is newly uncovered if that child had a caregiver in it before the key. Undoing it returns to the problem that was selected.
- If no arrangement stands once a week is opened, there's nothing to undo.
- "To arrange" has a line for each choice, and the other two lists a line for each arrangement. The summary says "Nothing to arrange" only if all three are empty.
- "In all" counts every earlier week in the book, even one with problems left, or with other parents' names.
- Punctuation ends a whole word in a caregiver's name. With a helper Gran and a parent Ana, "Gran's", "(Gran)" and "Ana-Maria" are all refused. A place that stands in for a caregiver isn't checked.
- A comment is a line that starts with #, or the rest of a line from a # with a space on each side. So "Sprint #4" is a title and "Room #4" a caregiver, but "#term" straight after a session's place is refused.
- The exit code is 0 after q, even with problems left, 1 for a file or a terminal that can't be used, 2 for a wrong command line and 130 after Ctrl-C.
