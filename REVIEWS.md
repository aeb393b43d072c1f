# Reviews

## 2027-01-08, of 0f03da3

One bug, in a fix's cost. I saw no panic, and no fault in taking back.

**Tried,** all in the built program on a terminal:
- 3,000 generated sittings with choices and taking back mixed, half with night hours and one-way travel times. Each was saved and opened again, both unchanged and with its lines shuffled. The arrangements and tally always came back the same.
- 3,000 generated problems, each compared with the same one after narrowing a `moves` line or adding an unused place. That found the bug.
- The `x` list with 28 entries, opened twice, with stray keys, a paste and tiny screens.
- The book through links, as a folder and as the `--out` file, two sittings at once, signals, a closed terminal, and the years 0 and 9999.
- Emoji, quotes and 300 letters in titles, CRLF and tabs.
- Speed. With three children, a helper, 40 flexible meetings and work until midnight, the slowest key took 0.94 s, close to the one second allowed. With six schools it took 5 s.

### Bug 1. A meeting is moved to a slot that costs more work than another that helps as much

    travel Home School 30
    travel Home Dentist 30
    travel School Dentist 5
    parent Ana
      work Mon 8:00-17:00 Home
      meeting Mon 8:30-9:30 Dentist Check-up
        moves Mon 9:00-13:00
    parent Ben
      meeting Mon 8:00-12:00 Home Shift
    child Mia
      attends Mon 8:55-15:00 School

**Right answer:** move the check-up to 9:00, with 8:00–8:55 off, so that Ana gives up 55 min. She drops Mia off and goes straight on to the dentist. NOTES.md says "Of the slots that help the children equally, a meeting moves to one that costs the least work." The program itself offers this fix, and it covers the week, if the line is narrowed to `moves Mon 9:00-10:00`.

**What it did:** its only fix moves the check-up to 10:00, with 8:00–9:25 off, and Ana gives up 1 h 25 min. That goes in her tally. Mia's day is the same either way. So allowing more slots costs Ana 30 minutes more. A cheaper slot solved 16 of the 3,000 problems, saving 5 to 50 minutes.

### For the owner to decide

I saw each of these. Most are named in README.md or NOTES.md and look deliberate, but could hurt. The worst are first.

1. **Should Sunday's night shift reach next Monday?** Give Ana `meeting Sun 22:00-6:00+1 Clinic Shift` and Ben a shift there from Mon 4:00, in two weeks running of one book. The second week is covered, with "0:00 Ana has Leo at Home", though she's at work until 6:00. Nothing on the screen or in README.md says to write those hours again.
2. **Should a doubtful caregiver be refused?** With `attends Mon 9:00-17:00 Cottage with Gran` for Leo, "with Gran" is a stranger. Gran is asked to fetch Mia from School at 15:00, and the week is then covered. `attends Mon 9:00-17:00 Home`, with the name forgotten, is covered too: "Ana hands Leo to Home".
3. **Should `--out` refuse a file that's a book?** `--out our.book`, typed for `--book our.book`, replaces every saved week with the plan, and exits with 0.
4. **Should `q` warn if this week was saved meanwhile?** Open a week twice, make four choices in one sitting, and finish that one and then the other. The four bookings leave the book, and are never listed under "To cancel".
5. **Should a book that can't be saved be refused at the start?** `--book no-such-folder/our.book` opens as an empty book, and fails only at `q`. The plan is printed, but the choices have to be made again.
6. **Should a move take all of its time off with it?** Taking back the move of a 17:45–18:00 call also ends time off from 15:20 to 18:00. The screen says so. This is the first open question in NOTES.md.
7. **Should every move of a meeting that touches working hours be free?** With work until 17:00, moving a class of 16:59–19:59 to 10:00–13:00 says "no work given up".
8. **Should a listed detour count?** Office to School is 15, School to Nursery 5, and Office to Nursery is left out, so it's 45 by Home. With work until 16:00, a 16:30 pickup is a problem, whose fix costs 15 min.
9. **Should an extension be offered along with a helper?** Nursery is 15 minutes away, ends at 16:00 and extends to 16:20. Gran, at Home, offers from 16:00, and both parents are in meetings until 16:15 or later. The screen says "No fix found", though 16:15 with Gran would do.
