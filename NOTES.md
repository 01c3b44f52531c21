# Notes

## Open questions about the spec
- **Whose overtime is it when a person works for two clients?** The hours count together, in the order they were worked, so the client who got the end of the day pays the overtime.
- **What is "the corrected total"?** What the week comes to under all the closed work and terms as they stand now. So closing or correcting one week can add an adjustment to another, and the order of closing never changes what a client pays.
- **What happens to hours over a cap?** They're shown on the statement and charged nothing. They aren't carried into the next period.
- **What is a gap?** An unexplained stretch between two of a person's entries on one day, longer than the longest break. A day with no entries isn't one.

## Rules that must always hold
1. No minute of one person's work is billed twice, whether to one client or to two.
2. Splitting an entry into adjacent pieces never changes its charge.
3. A closed statement never changes, and nor does an adjustment.
4. A statement plus its adjustments is exactly the corrected total.
5. Every minute of a closed week is on one of its lines, and no client is charged for more hours than its caps allow.
6. What the server has confirmed survives a crash, and a request that it refuses changes nothing.
7. Only a project's lead and the admin can see or change its weeks, and only the admin sets the terms.
