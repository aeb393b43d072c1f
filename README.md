# Who Gets the Kids

This program helps two working parents plan who has the children in the week ahead. You write down your calendars, the children's school and nursery hours, and how long your trips take. It finds each pickup, drop-off or stretch at home that nobody can cover, and offers fixes that allow for travel: you can move a flexible meeting, extend nursery, ask a grandparent or take time off. You finish with a daily handoff plan, and a tally of the work that each of you gave up.

## Your first sitting

Run these commands in the project's folder. They build the program, write an example week to a file, and open it in your terminal.

    stet build
    tmp/main --example > ours.week
    tmp/main ours.week --out plan.txt

In the example, Ana and Ben are the parents of Mia and Leo, and Gran can sometimes help. You'll see this:

     NOT covered: 6 problems left               Work given up: Ana 0 min · Ben 0 min
    ╭ Problems ─────────────────────╮╭ Tuesday ────────────────────────────────────╮
    │Tue 15:15 Mia: pickup          ││    ╷14:00    ╷15:00    ╷16:00    ╷17:00     │
    │Tue 16:30 Leo: pickup          ││Mia School░░░░░░NOBODY!!!!!!!!!!!Ben         │
    │Wed 15:15 Mia: pickup          ││Leo Nursery░░░░░░░░░░░░░░░░░░!!!!Ben         │
    │Thu 19:30 Mia and Leo: at home ││Ana Board meeting▓▓▓▓▓▓▓▓▓▓▓▓▓▓▓▓▓░░░░░›››››·│
    │Fri  7:30 Mia: drop-off        ││Ben Patients▓▓Clinic░░░░░░░░░›››Home·········│
    │Fri  7:30 Leo: drop-off        ││                                             │
    ╰───────────────────────────────╯╰─────────────────────────────────────────────╯
    ╭ Press a number to choose a fix ──────────────────────────────────────────────╮
    │ Nobody can collect Mia from School at 15:15, or be at Home until 16:50.      │
    │ [1] Ask Gran for Tue 14:55–17:15, travel included.                           │
    │     Solves this · solves 1 more · no work given up                           │
    │ [2] Extend Mia's Tuesday at School to end at 17:00.                          │
    │     Solves this · no work given up                                           │
    │ [3] Ben takes Tue 15:00–16:30 off work.                                      │
    │     Solves this · solves 1 more · Ben gives up 1 h 30 min                    │
    │                                                                              │
    ╰──────────────────────────────────────────────────────────────────────────────╯
    ↑↓ problem  PgUp/PgDn scroll  p plan  q finish

The queue of problems is on the left, with the first one selected. The picture beside it shows where everyone is at that time, and the fixes are below, with the best first.

1. Press `3` to have Ben take time off. He can then fetch Leo too, so four problems are left, and the top line shows that he has given up 1 h 30 min.
2. Press `u` to undo that, and then `1` to ask Gran instead. The queue moves on to Wednesday.
3. Press `1` to move Ana's design review, so that she can fetch Mia.
4. Press `1` to move Ben's study group, so that he has the children on Thursday evening.
5. Press `1` to ask Gran for both of Friday's drop-offs. The top line now says "The week is covered", and you see a summary. Press → to read each day's plan.
6. Press `q` to finish.

The plan is printed, and saved in plan.txt. It begins like this:

    The week is covered.

    Tally
      Ana gave up 0 min of work, and moved 1 meeting
      Ben gave up 0 min of work, and moved 1 meeting
      Gran is asked for 4 h 20 min

    To arrange
      Ask Gran for Tue 14:55–17:15, travel included.
      Ana moves Design review from Wed 14:30 to Wed 12:15–13:15.
      Ben moves Study group from Thu 19:30 to Wed 19:30–20:30.
      Ask Gran for Fri 7:05–9:05, travel included.

    Monday
       0:00  Ben has Mia and Leo at Home
       8:15  Ben takes Mia and Leo from Home to Nursery, arriving 8:30
       8:30  Ben hands Leo to Nursery

It's then up to you to make those *arrangements*. An arrangement is one meeting moved, one stretch of time off, one request to a helper, or one end of a school or nursery session extended.

To have your choices remembered, keep a *book*. It files each week under its Monday, so add a line with that date first:

    echo "week 2027-01-11" >> ours.week
    tmp/main ours.week --book our.book

## The keys

| Key | What it does |
|-|-|
| ↑ ↓ | These select a problem. |
| 1 to 9 | A number chooses that fix, and the remaining problems are worked out again. |
| PgUp PgDn | These scroll the fixes or the plan. |
| u | This undoes the last choice. |
| x | This lists the arrangements that stand. There ↑ ↓ select one, Enter takes it back and Esc closes the list. |
| p | This switches between the problems and the plan, where ← → select a day. |
| q | This finishes, and prints the plan with any gaps marked. It saves the plan if you gave `--out`, and the week if you gave `--book`. |
| Ctrl-C | This leaves without a plan, and saves nothing. |

## Writing your own week

Edit ours.week to match your family. This shorter week has every kind of line:

    week 2027-01-11             # its Monday, which only --book needs

    travel Home Nursery 15      # minutes, both ways unless you list the way back
    travel Home Office 30       # every place needs a time to Home
    travel Home Cottage 25      # a pair that you leave out goes by way of Home
    travel Nursery Office 20

    parent Ana
      work    Mon-Fri 9:00-17:00 Office             # can be given up
      meeting Tue 14:00-17:00 Office Board meeting  # is fixed
      meeting Wed 16:00-17:00 Office Design review
        moves Wed,Thu 10:00-14:00                   # makes that one flexible

    parent Ben
      work    Mon-Thu 9:00-17:30 Home
      meeting Fri 22:00-6:00+1 Office Night shift   # +1 ends the next day

    child Leo
      attends Mon-Fri 8:30-16:30 Nursery            # a caregiver's name may follow
        extends Mon-Thu 7:30-18:00                  # the longest day on offer

    helper Gran Cottage                             # where she sets out from
      offers  Tue,Thu 13:00-21:00                   # travel included

Names of people and places are single words. Write anything that can't be given up, such as a shift or the dentist, as a `meeting`.

Each day of an `attends` line is a *session*, and its caregiver is its place, unless a name follows. If that names a parent or a helper, they're kept there, and aren't given another child meanwhile.

The file is refused if a session is at Home and names nobody, if the name begins with #, or if it has a parent's or helper's name as a whole word, in any capitals, and isn't exactly that name. So write `Cottage Gran`, and not `Cottage with Gran`. **Any other name is taken on trust.** If you write "Grandma" or "Grna" for your helper Gran, that's someone else, and Gran may be asked to be elsewhere at the time.

A run that stops to drop off or collect children counts if each of its trips fits, however slow the direct way is. A detour that stops for no child isn't looked for. One person's own meetings, working hours or sessions still have to leave time for the direct trips between them.

The week ends at Sunday 24:00, and nothing is carried over. **Write Sunday's hours past midnight again in next week's file,** as in `meeting Mon 0:00-6:00 Office Night shift`, or that parent is taken to be free.

## The fine points

### The tally

A parent's tally is their time off, plus the cost of their moved meetings, with no minute counted twice. A meeting that's written wholly outside their working hours, once moved, costs the working minutes that it takes, with the trips from work and back. **Moving any other meeting is free,** even if only one minute of it was in working hours and all of it now is.

### Arrangements that you no longer need

After each choice, an arrangement is dropped if, without it, the others are still allowed and no child gains an uncovered minute. If several could go, the one that costs most work goes first, then the oldest, and the rest are judged again. An arrangement goes whole or stays whole.

What's dropped leaves the plan, "To arrange" and the tally, and the screen names it until the next key. One `u` undoes the choice and brings it back. A fix is priced and ranked by what it adds, with no credit for what it lets go.

### Taking one back

If Gran can't do Tuesday after all, press `x` on either page, select that arrangement and press Enter. The meeting, or that end of the session, is then as the week's file has it, or the parent is back at work, or the helper isn't asked. The queue opens at the earliest problem with a newly uncovered minute, or else at the first.

Others can go with it. Time off, or another move, that needed a meeting out of its way is "No longer possible" once that meeting is back, and whatever is left needless is "No longer needed". The screen names them until the next key. Taking back counts as a choice, so one `u` brings them all back. Nothing remembers the refusal, so the same fix may be offered again.

### The book

`--book FILE` keeps each week's arrangements and tally, under the date on its `week` line. A missing book starts empty. `q` replaces this week's entry, even with problems left, and touches no other. If that fails, the plan is still printed and the old book stays whole. A book that's damaged or cut short is refused and left alone, and so is one that's also the week's file or the `--out` file. Don't edit it by hand, as its first line has a checksum.

A plan never replaces a book. If the `--out` file begins as a book does, with `kids book `, it's refused and left alone, even if it's damaged and even without `--book`.

**Change the `week` line every week.** If you forget, `q` replaces that earlier week in the book, with its arrangements and its tally.

**Opening a week again** brings its arrangements back, though its file may have changed. Each comes back whole if the file, with the others that come back, still allows it. If two now clash, the older stays, unless a still older move needs the newer. Needless ones are then dropped, as after a choice. Until the next key, the screen names those that are "No longer possible" or "No longer needed". At 80 by 24 it has room for twenty or so, and "To cancel" has them all. Bringing them back counts as one choice, so `u` there starts the week afresh.

An arrangement is known by the names, days and times in its sentence, whatever the order of the file's lines. **Renaming isn't followed.** If you rename a person, a meeting or a caregiver, their arrangements are no longer possible. Nor is a meeting's move once you write the meeting at another time, so leave a moved meeting's line as it was.

The summary and the printed plan have three lists after the tally. Each is oldest first, and an empty one is left out.

| List | What's in it |
|-|-|
| To cancel | These were in the book when you opened the week, and don't stand now. They keep the words that they had then. |
| To arrange | These stand now, and weren't in the book. |
| Already arranged | These were in the book and stand now, even if you undid them and chose them again. |

**A parent's running total** is this week's tally plus the tallies under their name in the book's earlier weeks. If there are such weeks, the screen and the printed tally have a line such as "In all, with 2 earlier weeks: Ana 3 h 20 min, Ben 45 min". Between otherwise equal fixes, "given up less" means that total. **If you rename a parent, their running total starts again.**

## How far to trust it

Something that's *proved* holds for every week, and the compiler has checked the proof. Something that's *checked on every plan* is enforced by an audit, which is itself proved, and the program would sooner fail than show a plan that breaks it. Something that's *only tested* has held for the examples and generated weeks that were tried.

The program makes three promises.

1. **A week is called covered only when every child has a named caregiver for every minute.** This is proved. It's also checked on every plan that whoever is named is with the child, isn't at work or in a meeting, and doesn't have another child somewhere else. If an `attends` line names a parent or a helper, the audit checks that they're there, but that they're free is only tested. Any other name on such a line is taken on trust.
2. **Nobody is expected to travel faster than the table allows.** This is checked on every plan, for adults and children. The audit also checks that nobody is in two places at once. Each time in the table is proved to be the one on the `travel` line for that trip, or else for the way back, or else the sum of the way through Home.
3. **Between otherwise equal fixes, the parent who has given up less is suggested first.** This is proved, going by the running totals: the fix that takes more of that parent's work leads, or else the one that changes their calendar. The costs that decide what's equal are proved to be counted correctly. They are work, a helper's time, extra care and moved meetings. Uncovered minutes decide it too, and counting those is only tested.

The proofs and the audit start from the calendars as they were read from the file. They don't cover the keys, or the words on the screen and in the printed plan.

The audit doesn't look before Monday 0:00 or after Sunday 24:00, so it doesn't check where people start or finish the week. A helper who is asked right up to either end may have a trip beyond it that they didn't offer, and the fix then says "plus any travel".

### What else is proved

- The queue holds exactly the minutes in which the plan gives a child no caregiver, and it's empty just when the week is called covered.
- Nothing that you choose, take back or undo can move a fixed meeting, shorten a flexible one or move it outside its hours, extend a session past its limit, or ask a helper for a minute of the week that they didn't offer.
- The plan has the moves, time off and requests to helpers that stand, and no others. For extensions that's only tested: that a session gets just the hours that you chose, and loses them when the extension is dropped or taken back.
- A parent's tally is exactly the minutes that the standing arrangements take, as "The tally" says, each counted once. Time off is in working hours and in no meeting.
- Choosing a fix adds to each parent's tally exactly the work that it said, or less if it drops something. Each arrangement either stands as it was chosen or is dropped whole.
- An arrangement that's taken back no longer stands, nothing takes its place, and nobody's tally grows. One undo then gives the same arrangements, in the same order, with the same tally and plan.
- A week that's opened from the book is held to all of the above, by today's file. Each arrangement that comes back has exactly the names, days and times of one that was booked.
- Every booked arrangement is under "Already arranged" if it stands, and "To cancel" if it doesn't, and never both. "To arrange" has everything else that stands, and nothing that's booked. Finding what's booked for the week, and remembering it from one key to the next, are only tested.
- Saving the book replaces this week's entry and leaves every other week as it was, provided that the new book can be read. That it can, and that the entry is the week as you finished it, are only tested.
- Adding up a parent's earlier weeks counts the tally under their name in each one, once, and nothing from this week or a later one. That this sum reaches the ranking and the "In all" line is only tested.

### What else is checked on every plan

Nobody misses a meeting or a session. A parent is at work for every working minute that isn't in the tally, except for meetings and the time that the trips to and from them take. A helper is at their own place except for the hours asked for, and any session that names them, with its trips.

### What's only tested

- The search covers any week that can be covered without a detour that stops for no child. It's compared with an exhaustive model on small families.
- The printed plan is the audited one. Its days are read back to the same caregiver and place for every minute, with nobody handing a child to themselves, and its arrangements to the same week and tally.
- A fix does what it says, and would do less if a change were left out or shortened at either end. Time off is an unbroken stretch, which may have idle minutes in the middle.
- Fixes are offered, within the limits below. They include every session whose extension would help, and every meeting whose move solves the problem by itself, at its cheapest such slot. With crowded pickups, no problem is left without a fix if freeing two adults by quarter hours would help it.
- The order of your meetings changes no suggestion, and none of fix 1's meetings has a slot where the whole fix would help as much and cost less.
- No arrangement is needless after a choice, they go in the right order, and dropping one never uncovers a child. This is compared with a slow model, which shares the program's search for a plan.
- Any arrangement can be taken back, just the impossible and the needless ones go with it, and the right problem is selected. This is compared with a slow model that tries every subset of the others.
- A finished week comes back with the same arrangements, tally and plan. After an edit, all that's still allowed and needed comes back, and the older wins a clash. That's also compared with a slow model that tries every subset.
- A damaged book is refused. A save leaves the old book or the new one on a failing disk, and loses no week if several sittings finish at once.
- A plan never replaces a book, even one that another sitting saves at the same moment.
- Splitting the file into words, reading the calendars, refusing a doubtful caregiver, the rest of undo, the screen and the keys are all only tested too.

### Fixes that it can miss

**Suggestions aren't exhaustive.** Most involve one adult or one session. If a problem has none of those, each pair of adults is tried, by time off or a helper's offer, within twice the longest trip of the problem. Both are freed for all of that time, and then given back what isn't needed, once with each of them first. So a pair has at most two fixes, and another split could be cheaper. A problem that needs three adults, or two along with a move or an extension, or one along with an extension, can still show no fix.

A fix that moves several meetings places them one at a time. If they compete for the same hours, it can miss a way to fit them all, or a cheaper way that needs two slots changed at once.

Now and then a single change is missed, because freeing an adult for longer can help less, or because only a meeting's odd slot would help. That leaves a problem with no fix in 2 of the tests' 600 deliberately awkward sittings. More rarely still, a fix could have been shorter.

### How long it takes

A key usually takes a few hundredths of a second, and took at most about a tenth in 300 generated weeks with three children and a helper. With forty flexible meetings it took at most about half a second in 200 weeks. With all forty on one day, work until midnight and a place five hours away, it can take a second and a half. With six children at six schools and four helpers, it often takes a second, and can take twenty or more. With five years in the book, a week of three children, a helper and twenty arrangements opens in about 0.02 s.
