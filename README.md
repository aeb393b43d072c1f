# Who Gets the Kids

A Sunday planning queue for two working parents. It finds each pickup, drop-off or stretch at home that nobody can cover, and offers fixes that allow for travel: move a flexible meeting, extend nursery, ask a grandparent or take time off. One key chooses, and the rest is recalculated. You finish with a daily handoff plan and a tally of the work that each of you gave up.

    stet build
    tmp/main --example > ours.week     # then edit it to match your week
    tmp/main ours.week --out plan.txt

| Key | What it does |
|-|-|
| ↑ ↓ | Selects a problem |
| 1 to 9 | Chooses a fix. The best suggestion is 1 |
| u | Undoes the last choice |
| p | Switches between the problems and the plan, where ← → select a day |
| q | Finishes: prints the plan, and saves it if you gave `--out`. Any gaps that are left are marked |
| Ctrl-C | Leaves without a plan |

## The week's file

    travel Home Nursery 15      # minutes, both ways unless you list the way back
    travel Home Office 30       # every place needs a time to Home
    travel Home Cottage 25      # a pair that you leave out goes by way of Home
    travel Nursery Office 20

    parent Ana
      work    Mon-Fri 9:00-17:00 Office             # can be given up
      meeting Tue 14:00-17:00 Office Board meeting  # is fixed
      meeting Wed 16:00-17:00 Office Design review
        moves Wed,Thu 10:00-14:00                   # makes that one flexible

    parent Ben
      work    Mon-Thu 9:00-17:30 Home
      meeting Fri 22:00-6:00+1 Office Night shift   # +1 ends the next day

    child Leo
      attends Mon-Fri 8:30-16:30 Nursery            # a caregiver's name may follow
        extends Mon-Thu 7:30-18:00                  # the longest day on offer

    helper Gran Cottage                             # where she sets out from
      offers  Tue,Thu 13:00-21:00                   # travel included

Names of people and places are single words. Write anything that can't be given up, such as a shift or the dentist, as a `meeting`.

## How far to trust it

**Proved**
- The week is called covered only if every child has a named caregiver for every minute: a school or club during its hours, or an adult who is with the child and isn't at work or in a meeting.
- Between otherwise equal fixes, the parent who has given up less comes first. Working out what each fix costs, and whose it is, is only tested.
- No change that a fix makes can move a fixed meeting, move a flexible one outside its hours, extend a session past its limit, or ask a helper for time that they didn't offer.
- A tally grows by exactly the time that's taken off, which is always working time that wasn't counted before.

**Checked on every plan,** by an audit that's proved to enforce these. The program would sooner fail than show a plan that breaks one.
- No adult or child makes a trip faster than the table allows, or is in two places at once.
- Whoever is named is there and free, and no adult has two children who are in different places.

**Only tested**
- That the search covers any week that can be covered. It's compared with an exhaustive model on 600 small families.
- That a fix does what it says, and asks for no more time than it needs. Suggestions aren't exhaustive: each involves one adult or one session, so the rare problem that only two changes at once would help shows no fix.
- Reading the file and its travel table, the wording of the plan, the screen and the keys.

A key usually takes a few hundredths of a second. With six children at six schools and four helpers, it takes up to a second.
