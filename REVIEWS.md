# Reviews

Bugs 1 to 3 below are fixed, as are questions 2 and 3. The owner has settled the other questions, up to 13, as the program answers them.

## 2027-01-08, of 0f03da3

One bug, in a fix's cost. I saw no panic, and no fault in taking back.

**Tried,** all in the built program on a terminal:
- 3,000 generated sittings with choices and taking back mixed, half with night hours and one-way travel times. Each was saved and opened again, both unchanged and with its lines shuffled. The arrangements and tally always came back the same.
- 3,000 generated problems, each compared with the same one after narrowing a `moves` line or adding an unused place. That found the bug.
- The `x` list with 28 entries, opened twice, with stray keys, a paste and tiny screens.
- The book through links, as a folder and as the `--out` file, two sittings at once, signals, a closed terminal, and the years 0 and 9999.
- Emoji, quotes and 300 letters in titles, CRLF and tabs.
- Speed. With three children, a helper, 40 flexible meetings and work until midnight, the slowest key took 0.94 s, close to the one second allowed. With six schools it took 5 s.

### Bug 1. A meeting is moved to a slot that costs more work than another that helps as much

    travel Home School 30
    travel Home Dentist 30
    travel School Dentist 5
    parent Ana
      work Mon 8:00-17:00 Home
      meeting Mon 8:30-9:30 Dentist Check-up
        moves Mon 9:00-13:00
    parent Ben
      meeting Mon 8:00-12:00 Home Shift
    child Mia
      attends Mon 8:55-15:00 School

**Right answer:** move the check-up to 9:00, with 8:00–8:55 off, so that Ana gives up 55 min. She drops Mia off and goes straight on to the dentist. NOTES.md says "Of the slots that help the children equally, a meeting moves to one that costs the least work." The program itself offers this fix, and it covers the week, if the line is narrowed to `moves Mon 9:00-10:00`.

**What it did:** its only fix moves the check-up to 10:00, with 8:00–9:25 off, and Ana gives up 1 h 25 min. That goes in her tally. Mia's day is the same either way. So allowing more slots costs Ana 30 minutes more. A cheaper slot solved 16 of the 3,000 problems, saving 5 to 50 minutes.

### For the owner to decide

I saw each of these. Most are named in README.md or NOTES.md and look deliberate, but could hurt. The worst are first.

1. **Should Sunday's night shift reach next Monday?** Give Ana `meeting Sun 22:00-6:00+1 Clinic Shift` and Ben a shift there from Mon 4:00, in two weeks running of one book. The second week is covered, with "0:00 Ana has Leo at Home", though she's at work until 6:00. Nothing on the screen or in README.md says to write those hours again.
2. **Should a doubtful caregiver be refused?** With `attends Mon 9:00-17:00 Cottage with Gran` for Leo, "with Gran" is a stranger. Gran is asked to fetch Mia from School at 15:00, and the week is then covered. `attends Mon 9:00-17:00 Home`, with the name forgotten, is covered too: "Ana hands Leo to Home".
3. **Should `--out` refuse a file that's a book?** `--out our.book`, typed for `--book our.book`, replaces every saved week with the plan, and exits with 0.
4. **Should `q` warn if this week was saved meanwhile?** Open a week twice, make four choices in one sitting, and finish that one and then the other. The four bookings leave the book, and are never listed under "To cancel".
5. **Should a book that can't be saved be refused at the start?** `--book no-such-folder/our.book` opens as an empty book, and fails only at `q`. The plan is printed, but the choices have to be made again.
6. **Should a move take all of its time off with it?** Taking back the move of a 17:45–18:00 call also ends time off from 15:20 to 18:00. The screen says so. This is the first open question in NOTES.md.
7. **Should every move of a meeting that touches working hours be free?** With work until 17:00, moving a class of 16:59–19:59 to 10:00–13:00 says "no work given up".
8. **Should a listed detour count?** Office to School is 15, School to Nursery 5, and Office to Nursery is left out, so it's 45 by Home. With work until 16:00, a 16:30 pickup is a problem, whose fix costs 15 min.
9. **Should an extension be offered along with a helper?** Nursery is 15 minutes away, ends at 16:00 and extends to 16:20. Gran, at Home, offers from 16:00, and both parents are in meetings until 16:15 or later. The screen says "No fix found", though 16:15 with Gran would do.

## 2027-01-08, of 33b1d93

Two more bugs: a problem that isn't one, and a fix that's missed. I saw no panic, and no week wrongly called covered. The code hasn't changed since the review above, so its bug and its questions stand, and the numbers go on from there.

**Tried,** all in the built program on a terminal:
- Travel tables that list only the trips that a family makes. That found bug 2.
- 3,488 generated problems with several flexible meetings. Each was compared with the same one after reversing the meetings, swapping the parents, leaving just one meeting flexible or adding a distant place. That found bug 3. Swapping the parents never changed the work that fix 1 costs to solve a problem.
- 12,224 generated sittings of mixed keys, looking only for a panic or a stall. They had trips of 1 minute to 25 hours, sessions that name an adult, and hours across midnight and at both ends of the week.
- A week's file that's empty, doubled, cut short, in UTF-16 or Latin-1, or read from a pipe. Redirected output, `--out` as a device or a hard link to the week, and a book's permissions, which are kept.
- Six children at 80 by 24.
- Speed with a place five hours away, three children and 40 flexible meetings. A whole sitting took under 0.3 s.

### Bug 2. A school run that fits the table is called impossible, and work is given up for it

    travel Home Nursery 15
    travel Home School 10
    travel Home Office 30
    travel Nursery School 10
    travel School Office 20
    parent Ana
      work Mon 9:00-14:00 Office
    parent Ben
      meeting Mon 6:00-14:00 Home Shift
    child Leo
      attends Mon 8:30-16:00 Nursery
    child Mia
      attends Mon 8:40-15:00 School

**Right answer:** the week is covered. Ana leaves with both children at 8:15, and is at Nursery at 8:30, School at 8:40 and Office at 9:00. Each trip is listed, and takes its listed time. Rule 6 says "We aren't shown a problem in a week that we could cover as it stands." The program prints these very drop-offs, and calls the week covered, if you add `travel Nursery Office 30`, a trip that nobody makes.

**What it did:** "Nobody can take Leo from Home to Nursery for 8:30." The only fix is "Ana takes Mon 9:00–9:15 off work." That puts 15 min in her tally, for the same drop-offs at the same times. If her work is written as a `meeting`, there's "No fix found", and the week can't be covered.

NOTES.md says that the search doesn't look for quicker detours, which is question 8 above. But Ana makes no detour here: she has to stop at School, with Mia. And README.md lets a family leave a pair out. Delete `travel Nursery Clinic 20` from the example week, and it gains two such problems, on Monday and Wednesday at 8:15.

### Bug 3. A meeting that could simply move isn't offered, depending on the order of the lines

    travel Home School 20
    parent Ana
      meeting Mon 14:00-14:30 Home Catch-up
        moves Tue 10:00-11:00
      meeting Mon 15:00-16:00 Home Review
        moves Tue 10:00-11:00
    parent Ben
      work Mon 12:00-18:00 Home
    child Mia
      attends Mon 9:00-15:00 School

**Right answer:** "Ana moves Review from Mon 15:00 to Tue 10:00–11:00.", which solves the pickup with no work given up. SPEC.md promises fixes such as moving a flexible meeting, and this is one move, to the start of its `moves` hours, which are empty. README.md admits to missing a single change, but only where freeing an adult for longer helps less, or an odd slot is needed. Neither is so here.

**What it did:** the only fix is "Ben takes Mon 14:40–16:00 off work.", which costs him 1 h 20 min. If his work is written as a `meeting`, there's "No fix found", with advice to add a flexible meeting. Write Review above Catch-up in that file, and the move is offered.

In 80 of the 3,488 problems, reversing the meetings changed whether fix 1 solves the problem, or the work that it costs to. Adding `travel Home London 150`, where nobody goes, made fix 1 worse in 33, and left five of those with no fix.

### For the owner to decide

I saw each of these. They follow README.md or NOTES.md, but could hurt. The worst are first.

10. **Should the week's date be shown?** Edit last week's file for this week, and forget its `week` line. `q` then replaces last week's entry, and in my trial Ana's 2 h 10 min left her running total for good. Neither the screen nor the printed plan gives the date. The only hint is that last week's arrangements are "No longer possible" and "To cancel".
11. **Should a parent who has one child at Home be able to have the other too?** With `attends Mon 9:00-18:00 Home Ben` for Leo, Mia is home from school and Ana leaves at 15:30. The screen says "Nobody can be with Mia at Home from 15:30 until 18:00" and "No fix found", though Ben is there.
12. **Should a helper be held for an extension that isn't booked?** Leo is with Gran from 9:00 to 12:00, she offers 13:00–18:00, and both parents are in meetings from 14:00 to 16:00. Asking her covers the week. Add `extends Mon 9:00-17:00` to Leo's session, and she can't be asked, so Mia's 15:00 pickup stays uncovered. Offering more makes the week worse.
13. **Should a parent's name that's new to the book get a warning?** Change Ana to Anna, and the tally says "In all, with 1 earlier week: Anna 0 min", where it said 40 min. That total decides who is asked first.
