# Who Gets the Kids

A Sunday planning queue for two working parents. It finds each pickup, drop-off or stretch at home that nobody can cover, and offers fixes that allow for travel: move a flexible meeting, extend nursery, ask a grandparent or take time off. One key chooses, and the rest is recalculated. You finish with a daily handoff plan and a tally of the work that each of you gave up.

    stet build
    tmp/main --example > ours.week     # then edit it to match your week
    tmp/main ours.week --out plan.txt
    tmp/main ours.week --book our.book # remembers your choices, and needs a `week` line

| Key | What it does |
|-|-|
| ↑ ↓ | Selects a problem |
| 1 to 9 | Chooses a fix. The best suggestion is 1 |
| u | Undoes the last choice |
| x | Lists the arrangements that stand. There ↑ ↓ select one, Enter takes it back and Esc closes the list |
| p | Switches between the problems and the plan, where ← → select a day |
| q | Finishes: prints the plan, and saves it if you gave `--out`. Any gaps that are left are marked. With `--book`, it saves the week there |
| Ctrl-C | Leaves without a plan, and saves nothing |

## The week's file

    week 2027-01-11             # its Monday, which only --book needs

    travel Home Nursery 15      # minutes, both ways unless you list the way back
    travel Home Office 30       # every place needs a time to Home
    travel Home Cottage 25      # a pair that you leave out goes by way of Home
    travel Nursery Office 20

    parent Ana
      work    Mon-Fri 9:00-17:00 Office             # can be given up
      meeting Tue 14:00-17:00 Office Board meeting  # is fixed
      meeting Wed 16:00-17:00 Office Design review
        moves Wed,Thu 10:00-14:00                   # makes that one flexible

    parent Ben
      work    Mon-Thu 9:00-17:30 Home
      meeting Fri 22:00-6:00+1 Office Night shift   # +1 ends the next day

    child Leo
      attends Mon-Fri 8:30-16:30 Nursery            # a caregiver's name may follow
        extends Mon-Thu 7:30-18:00                  # the longest day on offer

    helper Gran Cottage                             # where she sets out from
      offers  Tue,Thu 13:00-21:00                   # travel included

A run that stops to drop off or collect children counts if each of its trips fits, however slow the direct way is. A detour that stops for no child isn't looked for. One person's own meetings, working hours or sessions still have to leave time for the direct trips between them.

Names of people and places are single words. Write anything that can't be given up, such as a shift or the dentist, as a `meeting`. If an `attends` line names a parent or a helper as its caregiver, they're kept there, and aren't given another child meanwhile.

A session's caregiver is its place, unless a name follows. The file is refused if a session is at Home and names nobody, if the name begins with #, or if it has a parent's or helper's name as a whole word, in any capitals, and isn't exactly that name. So write `Cottage Gran`, and not `Cottage with Gran`. **Any other name is taken on trust.** If you write "Grandma" or "Grna" for your helper Gran, that's someone else, and Gran may be asked to be elsewhere at the time.

The week ends at Sunday 24:00, and nothing is carried over. **Write Sunday's hours past midnight again in next week's file,** as in `meeting Mon 0:00-6:00 Office Night shift`, or that parent is taken to be free.

## Arrangements that you no longer need

An arrangement is one meeting moved, one stretch of time off, one request to a helper or one end of a session extended. After each choice, an arrangement is dropped if, without it, the others are still allowed and no child gains an uncovered minute. If several could go, the one that costs most work goes first, then the oldest, and the rest are judged again. An arrangement goes whole or stays whole.

What's dropped leaves the plan, "To arrange" and the tally, and the screen names it until the next key. One `u` undoes the choice and brings it back. A fix is priced and ranked by what it adds, with no credit for what it lets go.

## Taking one back

If Gran can't do Tuesday after all, press `x` on either page, select that arrangement and press Enter. The meeting, or that end of the session, is then as the week's file has it, or the parent is back at work, or the helper isn't asked. The queue opens at the earliest problem with a newly uncovered minute, or else at the first.

Others can go with it. Time off, or another move, that needed a meeting out of its way is "No longer possible" once that meeting is back, and whatever is left needless is "No longer needed". The screen names them until the next key. Taking back counts as a choice, so one `u` brings them all back. Nothing remembers the refusal, so the same fix may be offered again.

## The tally

A parent's tally is their time off, plus the cost of their moved meetings, with no minute counted twice. A meeting that's written wholly outside their working hours, once moved, costs the working minutes that it takes, with the trips from work and back. **Moving any other meeting is free,** even if only one minute of it was in working hours and all of it now is.

## The book

`--book FILE` keeps each week's arrangements and tally, under the date on its `week` line. A missing book starts empty. `q` replaces this week's entry, even with problems left, and touches no other. If that fails, the plan is still printed and the old book stays whole. A book that's damaged or cut short is refused and left alone, and so is one that's also the week's file or the `--out` file. Don't edit it by hand, as its first line has a checksum.

A plan never replaces a book. If the `--out` file begins as a book does, with `kids book `, it's refused and left alone, even if it's damaged and even without `--book`.

**Change the `week` line every week.** If you forget, `q` replaces that earlier week in the book, with its arrangements and its tally.

**Opening a week again** brings its arrangements back, though its file may have changed. Each comes back whole if the file, with the others that come back, still allows it. If two now clash, the older stays, unless a still older move needs the newer. Needless ones are then dropped, as after a choice. Until the next key, the screen names those that are "No longer possible" or "No longer needed". At 80 by 24 it has room for twenty or so, and "To cancel" has them all. Bringing them back counts as one choice, so `u` there starts the week afresh.

An arrangement is known by the names, days and times in its sentence, whatever the order of the file's lines. **Renaming isn't followed.** If you rename a person, a meeting or a caregiver, their arrangements are no longer possible. Nor is a meeting's move once you write the meeting at another time, so leave a moved meeting's line as it was.

The summary and the printed plan have three lists after the tally. Each is oldest first, and an empty one is left out.

| List | What's in it |
|-|-|
| To cancel | What the book had when you opened the week, and doesn't stand now, in the words that it had then |
| To arrange | What stands now, and wasn't in the book |
| Already arranged | What's in both, even if you undid it and chose it again |

**A parent's running total** is this week's tally plus the tallies under their name in the book's earlier weeks. If there are such weeks, the screen and the printed tally have a line such as "In all, with 2 earlier weeks: Ana 3 h 20 min, Ben 45 min". Between otherwise equal fixes, "given up less" means that total. **If you rename a parent, their running total starts again.**

## How far to trust it

The proofs and the audit start from the calendars as they were read from the file. They don't cover the keys, or the words on the screen and in the printed plan.

**Proved**
- The week is called covered only if the plan names a caregiver for every child in every minute. That they're really there is checked on every plan, as below.
- The queue holds exactly the minutes in which the plan gives a child no caregiver, and it's empty just when the week is called covered.
- Each time in the travel table is the one on the `travel` line for that trip, or else for the way back, or else the sum of the way through Home. Splitting the file into words is only tested.
- Between otherwise equal fixes, the parent with the smaller running total is asked first: the fix that takes more of their work leads, or else the one that changes their calendar. The costs that decide what's equal are counted correctly: work, a helper's time, extra care and moved meetings. Uncovered minutes decide it too, and counting those is only tested.
- Nothing that you choose, take back or undo can move a fixed meeting, shorten a flexible one or move it outside its hours, extend a session past its limit, or ask a helper for a minute of the week that they didn't offer.
- The plan has the moves, time off and requests to helpers that stand, and no others. For extensions that's only tested: that a session gets just the hours that you chose, and loses them when the extension is dropped or taken back.
- A parent's tally is exactly the minutes that the standing arrangements take, as "The tally" says, each counted once. Time off is in working hours and in no meeting.
- Choosing a fix adds to each parent's tally exactly the work that it said, or less if it drops something. Each arrangement either stands as it was chosen or is dropped whole.
- An arrangement that's taken back no longer stands, nothing takes its place, and nobody's tally grows. One undo then gives the same arrangements, in the same order, with the same tally and plan.
- A week that's opened from the book is held to all of the above, by today's file. Each arrangement that comes back has exactly the names, days and times of one that was booked.
- Every booked arrangement is under "Already arranged" if it stands, and "To cancel" if it doesn't, and never both. "To arrange" has everything else that stands, and nothing that's booked. Finding what's booked for the week, and remembering it from one key to the next, are only tested.
- Saving the book replaces this week's entry and leaves every other week as it was, provided that the new book can be read. That it can, and that the entry is the week as you finished it, are only tested.
- Adding up a parent's earlier weeks counts the tally under their name in each one, once, and nothing from this week or a later one. That this sum reaches the ranking and the "In all" line is only tested.

**Checked on every plan,** by an audit that's proved to enforce these. The program would sooner fail than show a plan that breaks one.
- No adult or child makes a trip faster than the table allows, or is in two places at once.
- Whoever is named is with the child, and isn't at work or in a meeting. No adult has two children who are in different places. For a parent or helper who is named on an `attends` line, the audit checks that they're there, and that they're free is only tested. Any other name on such a line is taken on trust.
- Nobody misses a meeting or a session. A parent is at work for every working minute that isn't in the tally, except for meetings and the time that the trips to and from them take. A helper is at their own place except for the hours asked for, and any session that names them, with its trips.

The audit doesn't look before Monday 0:00 or after Sunday 24:00, so it doesn't check where people start or finish the week. A helper who is asked right up to either end may have a trip beyond it that they didn't offer, and the fix then says "plus any travel".

**Only tested**
- That the search covers any week that can be covered. It's compared with an exhaustive model on 1,000 small families, some with time off, across midnight or with short trips. In those, no detour is quicker than the direct way. In 1,500 more, some are, and the search covers every week that the model can cover by stopping only for children.
- That the printed plan is the audited one. On 200 generated sittings, the days are read back to the same caregiver and place for every minute, with nobody handing a child to themselves, and the arrangements to the same week and tally.
- That no arrangement is needless after a choice, that they go in the right order, and that dropping one never uncovers a child. Every choice in 360 generated sittings is compared with a slow model, which shares the planner.
- That any arrangement can be taken back, that just the impossible and the needless ones go with it, and that the right problem is selected. After every choice in 180 generated sittings, each arrangement is taken back, and compared with a slow model that tries every subset of the others.
- That a meeting whose move solves a problem by itself is offered, at its cheapest such slot, with or without a distant place in the table. Every slot of every meeting is tried in 450 generated sittings.
- That the order of your meetings changes no suggestion, and that none of fix 1's meetings has a slot where the whole fix would help as much and cost less. Each is tried on 400 generated weeks.
- That a fix does what it says, and that it would do less if a change were left out or shortened at either end. Time off is an unbroken stretch, which may have idle minutes in the middle.
- That fixes are offered at all, and that every session whose extension would help a problem is among them. In 410 generated weeks with crowded pickups, no problem is left without a fix that freeing two adults by quarter hours would help.
- That a finished week comes back with the same arrangements, tally and plan, and that after an edit all that's still allowed and needed comes back, with the older winning a clash. After every choice in 300 generated sittings, the week is saved and opened again, both unchanged and edited. The edited one is compared with a slow model that tries every subset.
- That a damaged book is refused, by cutting one at every byte and changing each of its bits, and that a save leaves the old book or the new one on a failing disk, and loses no week if several sittings finish at once.
- That a plan never replaces a book, even one that another sitting saves at the same moment.
- Reading the calendars, refusing a doubtful caregiver, the rest of undo, the screen and the keys.

**Suggestions aren't exhaustive.** Most involve one adult or one session. If a problem has none of those, each pair of adults is tried, by time off or a helper's offer, within twice the longest trip of the problem. Both are freed for all of that time, and then given back what isn't needed, once with each of them first. So a pair has at most two fixes, and another split could be cheaper. A problem that needs three adults, or two along with a move or an extension, or one along with an extension, can still show no fix.

A fix that moves several meetings places them one at a time. If they compete for the same hours, it can miss a way to fit them all, or a cheaper way that needs two slots changed at once.

Now and then a single change is missed too, because freeing an adult for longer can help less, or because only a meeting's odd slot would help. That leaves a problem with no fix in 2 of the tests' 600 deliberately awkward sittings. More rarely still, a fix could have been shorter.

A key usually takes a few hundredths of a second, and took at most about a tenth in 300 generated weeks with three children and a helper. With forty flexible meetings it took at most about half a second in 200 weeks. With all forty on one day, work until midnight and a place five hours away, it can take a second and a half. With six children at six schools and four helpers, it often takes a second, and can take twenty or more. With five years in the book, a week of three children, a helper and twenty arrangements opens in about 0.02 s.
