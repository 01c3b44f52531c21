# Notes

## Open questions about the spec
None.

## Rules that must always hold
1. No minute of one person's work is charged twice, whether to one client or to two.
2. Splitting an entry into adjacent pieces never changes its charge.
3. A closed statement and its adjustments never change, and they add up to exactly the corrected total.
4. Every minute of a closed week is on one of its lines, and no client is charged for more hours than its caps allow.
5. Every line is on exactly one invoice that isn't void, or is unbilled. So billed plus unbilled is exactly the sum of the project's corrected totals.
6. An issued invoice never changes, except for being marked void. That includes its reference, or its lack of one. A project's invoice numbers have no holes or repeats, even after a crash or simultaneous requests.
7. A reference changes no amount, and makes no adjustment.
8. A project that's given another client keeps no contract or reference of the old one's.
9. Only a project's lead and the admin can see or change its weeks. Only the admin sets the terms, including references, and issues or voids invoices.
10. No reply to a lead depends on the rates, caps, amounts, notes, drafts, invoices or reference of a project that they don't lead.
11. What the server has confirmed survives a crash, and a request that it refuses changes nothing.
12. No reply waits for a later request, and once the server can tell that one wasn't delivered, it carries out no more of that connection's requests.
13. DISCARD works on any draft when memory is full, even after a restart with the same memory.
14. A user's commands on weeks save no more than about 10 MB a second, after the first 50, over all their connections. That's two edits a second on the largest week. A command that would go over waits before it's carried out, and holds up no other user.
    - A command counts for its whole week, which it saves again. CLOSE and POST also count for all the lines of each week that they adjust.
    - A refused command counts for about what it would have saved in its own week.
    - DISCARD, setting the terms, BILL and VOID don't count.

## Other rules
- A week's corrected total is what it comes to under all the closed work and terms as they stand now. So the order of closing never changes what a client pays.
- A gap is an unexplained stretch between two of a person's entries on one day, longer than the longest break. A day with no entries isn't one.
- A lead does learn this much of a project that they don't lead, as exceptions to rule 9:
  - An overlap names that project and the time that overlaps. A lead can put anyone in a draft, so they may look up anyone's closed hours this way.
  - A knock-on adjustment names that project, its week, and who closed or corrected it and when.
  - A shared person's closed hours there affect the lead's gaps and overtime.
  - It exists, since it gets `ERR forbidden` and a project that doesn't gets `ERR missing`.
- Only closed work counts against another project, for overlaps, gaps and overtime. Of two drafts with the same hour, the first to close gets it, and keeps it until an adjustment that removes it is posted.
- An entry has to be inside its week, so a shift from Sunday night into Monday is two entries. The firm's day begins at midnight, even in the middle of a shift.
- A firm holiday on a rest day is charged as a holiday. Work on either uses none of the normal week.
- If the night begins and ends at the same time, there's no night.
- Two projects of one client don't share a cap. Minutes over a cap aren't carried into the next period, and those over a day's cap use none of the period's. If a period's cap runs out in a minute that several people worked, it goes to the first by name.
- In a month that's too short for a client's start day, the period begins on the last day.
- If the client's clocks show its day's start twice, the day begins at the first. If they skip it, it begins when it would have on the old clock.
- A client's calendar and currency, and a project's client, are fixed once a week of theirs is closed. To change them, make a new client or project.
- A change of terms is refused if it would leave closed work without a rate. If it adjusts closed weeks, the reply is `OK adjusted` and their number.
- A week may be closed when it's empty, or before it has begun. A POST always makes an adjustment, even one with no lines.
- BILL waits only for the weeks of the period that it names. It takes an earlier period's posted lines even if that period has a week that's open or being adjusted. If WEEKS lists nothing, no week holds it up.
- A statement or an adjustment with no lines is on no invoice. Lines that cancel out still make an invoice, which may have no `charge` row.
- Spaces around a reference are dropped. Only `none` removes it, so `None` and `none yet` are references.
- BILL, VOID and REFERENCE from a lead are `ERR forbidden`, even if there's no such project or invoice. A project's new lead sees all of its invoices, with the reasons for voiding them.
- Drafts and adjustment mode are saved, and shared by the lead's and the admin's connections. A refused OPEN leaves the connection with no week open.
- ISSUES gives each entry at most one overlap in its own sheet and one with another project, so resolving those may show more.
- A person's breaks are dropped with their last entry. Work that's submitted during a break is charged.
- Commands may be in either case, and blank lines after LOGIN are skipped. A caller has a minute to sign in, and may then be silent for 30. A request and its body have 10 minutes to arrive.
