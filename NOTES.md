# Notes

## Open questions
SPEC.md is silent on these. Each has the answer that the program gives today.
- **Does moving a meeting count as work given up?** No. The tally counts working hours taken off, and lists moved meetings beside them.
- **When are two fixes "otherwise equal"?** When they leave as many minutes uncovered and cost exactly as much. So a parent who would lose 30 minutes comes before one who would lose 35, whatever the tally says.
- **May a child arrive late, or be collected early?** No. School and nursery hours are exact, and a fix can only lengthen them.
- **Where may one adult hand a child to another?** Only at Home, which is also where a helper looks after them.
- **Should choices outlast the sitting?** They don't. The finished plan lists them, and the week's file is never changed.

## Rules that must always hold
1. Our week is called covered only when every child has a named caregiver for every minute.
2. Whoever is named is really there: with the child, not at work or in a meeting, and not somewhere else with another child.
3. Nobody is expected to travel faster than the table allows.
4. Between otherwise equal fixes, the parent who has given up less is suggested first.
5. No fix moves a fixed meeting, keeps a nursery open past its limit, or asks a helper for hours that they didn't offer.
6. We aren't shown a problem in a week that we could cover as it stands, and a fix does what it said it would.
7. The tally is the working time that each of us has given up, with no minute counted twice.
