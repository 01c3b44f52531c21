# Reviews

## 2027-01-08, of 632bd1f (after REFERENCE)
I found two bugs, both about the server's resources. I found no wrong amount, lost data or leak between projects.

### Bugs, worst first
**1. When memory is full, DISCARD can't free the largest drafts.**
- *Input.* Start with no books and `STET_MEMORY=300M`, and make a project. In one week after another, SUBMIT 10,000 one-minute entries for one person, each with a note of 460 letters. The 35th week's gets no reply. Go on in further weeks with 2,000 such entries each, until the reply is `ERR not-saved` (the 36th of those). Then OPEN any of the 34 large drafts, and send `DISCARD`.
- *Right answer.* `OK open`, with the draft gone. README.md says of this very state that "DISCARD still works, and frees a draft's memory", and it's the only cure that needs no restart.
- *What it did.* It reset the connection with no reply, for the lead and for the admin, on all 34 drafts. The log had `task stopped: Memory`. WEEKS still listed the draft, and changes were still `ERR not-saved`. Discarding a smaller draft did work.
- *When.* It's the same at 256M and 340M, but not at 400M, nor with notes of 40 letters. It also happened on README.md's five years of 100 people at 300M, with five such drafts and some small ones. There, DISCARD still failed after a restart.

**2. Knock-on adjustments let a lead save several times faster than the limit.**
- *Input.* Minh closes the week of 2027-01-04 in `big`, where `p0` to `p999` each work 08:00 to 23:00, Monday to Saturday. Hoa closes the same week of `web` empty, with a rate for `p0`. On one connection she repeats `ADJUST`, an edit and `POST x`. The edit alternates between submitting `p0 2027-01-04T07:00 2027-01-04T08:00` and dropping it.
- *Right answer.* NOTES.md says that "a user may save about 10 MB a second, after the first 50, and their commands wait when they're ahead of that". Each of these POSTs saves about 1.5 MB, so she should be held to about seven a second.
- *What it did.* It took 25 a second, for 1,000 POSTs in 40 s. That's about 37 MB a second, and the server wrote 2.3 GB in all, counting the store's own rewrites. The store kept up, so the harm was small: with 26 such weeks in `big`, the 100 MB data folder grew by 420 MB at most.

### For the owner to decide
README.md or NOTES.md allows each of these. I tried them, and each could hurt someone.
- **One client's order number can go on another's invoice.** After `REFERENCE app ACME-PO-1` and `PROJECT app jp minh`, the invoice to `jp` began `* reference ACME-PO-1`. The contract carried over too, so a rate of 3000 in US cents was billed as 3000 yen. It can only happen before the project's first close. Should a change of client clear them, or be refused?
- **A copy of an invoice doesn't get a reference that was set later.** That's the open question in NOTES.md. The ticket wanted an end to adding the number to copies by hand, and that goes on for every invoice already issued. VOID and BILL gives it a reference, but under a new number.
- **A reference or a reason can be invisible.** One that's just a no-break or zero-width space meets "required", and the invoice gets a row that looks blank. `none` followed by a pasted no-break space is set as the reference, and doesn't remove it. An invisible direction mark, as in pasted Hebrew, is refused as a control character.
- **A lead can bill work that hasn't happened.** Minh closed work dated 25 January on the 8th, and it was invoiced. A first close also fixes the client's currency and calendar for good, so a mistake in CLIENT can't be mended afterward.
- **A lead can look up anyone's closed hours** on other projects, by putting them in a draft and sending ISSUES.
- **A lead can pile adjustments on another project's week.** The requests in bug 2 left 1,000 on Minh's, which can never be removed.
- **One lead's drafts can stop everyone's changes,** including VOID, as in bug 1, since a project has no storage total.
- **Twice the books' memory isn't enough for a large change of terms.** With five years of 100 people (140 MB) at `STET_MEMORY=300M`, a new rate for the last three and a half years was within the quota, but ran out of memory. The connection was reset with no `ERR`, and nothing changed. Setting it a year at a time worked.
- **After a crash, a journal that loses its last few hundred bytes still opens,** with only a line in the log. In my copy the last invoice was gone, so its number would be used again. A crash alone never did that. After a clean stop, the same damage is refused.

### What I tried, and found right
- 200 random histories against a minute-by-minute model of my own, each with a kill and a restart. They had three projects that share people, both caps, holidays, changes of terms, BILL, VOID and REFERENCE, in eight awkward time zones from 2000 to 2099. Every line of 4,974 weeks agreed, as did the weeks that hold BILL up, the invoices' charges and every REPRINT.
- References with odd spacing, other scripts, bad UTF-8, control characters, text that looks like a command or a reply, and the longest line. Dates and numbers at the ends of their ranges, and every time zone's name.
- A request or a body that's cut short, CRLF, a stranger's wrong tokens, a lead on another's project, and a lead who is replaced with a week open.
- Eight admins racing REFERENCE, BILL and VOID through 15 kills. Every confirmed invoice survived unchanged, with no hole or repeat in the numbers and no line billed twice.
- A second server on the same data through a link, and each data file cut short. Books from the build before REFERENCE open, and that build refuses books with a reference, even one that's only on an invoice.

## 2027-01-08, of 97eeeca (a second look at the same code)
I looked where the review above didn't, and found three more bugs, all on large input. I found no wrong amount, lost data or leak between projects. The two bugs above are still unfixed, so the numbers go on from them.

### Bugs, worst first
**3. Unanswered requests go on changing the books for a minute after their caller has gone.**
- *Input.* With rates for `p0` to `p999`, Hoa submits 10,000 entries to one week: 08:00 to 12:00 and 13:00 to 17:00, Monday to Friday, each with a note of 40 letters. In one write she sends `DROP 1` to `DROP 500`, and `CLOSE`. After 10 s with no reply, she closes the connection. She waits 30 s more, and on a new connection OPEN says `OK open`. She sends `DISCARD`, and a second later a SUBMIT, to begin again.
- *Right answer.* The SUBMIT is accepted. After no reply, README.md says to "wait a few seconds and look", so what she saw 30 s later should be final.
- *What it did.* `ERR closed`. The old connection's CLOSE ran after her DISCARD, and froze an empty statement of `0 USD` in her name. The work can now be billed only as an adjustment. Without the DISCARD, entries went on disappearing, and the week closed 50 to 60 s after she hung up.
- *Also.* If she stays connected, the reply to `DROP 1` takes 59 s to come, though it's saved at once. In two runs where she reset the connection and didn't just close it, the DROPs still went on, but the week was still open a second after the DISCARD.

**4. SUBMIT lets a lead save eleven times faster than the limit.**
- *Input.* On one connection and one open week, Hoa repeats a SUBMIT and a DISCARD. The SUBMIT has 10,000 one-minute entries for one person, each with a note of 460 letters. Unlike bug 2, it needs no other project.
- *Right answer.* Each saves 4.8 MB, so NOTES.md's "about 10 MB a second" should hold her to about two a second.
- *What it did.* It took 1,725 in 75 s, which is 110 MB a second, and the server wrote 12.5 GB in all. The harm is just the load on the disk, since I never saw the data folder over 21 MB.

**5. One week's rules can be too large to set.** It takes a far larger firm than this one is likely to be.
- *Input.* Set README.md's rules from 2000-01-03, and again from 2027-01-11. Close the week of 2027-01-04 in 60 projects, each with 1,000 people of its own who work 08:00 to 23:00, Monday to Saturday. Send `RULES 2027-01-04` with `regular 110 130` and `overtime 160 210`.
- *Right answer.* `OK adjusted 60`. NOTES.md says that one week's rules "can't be divided, so they have no such limit".
- *What it did.* `ERR not-saved`, with over 90% of memory free. The log says that a change can write at most 268435456 bytes. A like change worked with 40 projects, and a holiday with 120.

### For the owner to decide
The rules allow each of these. I tried them, and each could hurt someone.
- **Two clients can hold invoices for the same hour.** After `web` was invoiced for an hour of Lan's, Hoa posted its removal and Minh closed it in `app`, which was invoiced too. The books are right, but the first client's credit stays unbilled until someone sends BILL for `web` again. Nothing prompts that if the project has ended.
- **Adding one rate can remove a cap.** CONTRACT replaces the whole contract, and no command shows the present one. Sent again with a new person and no `period-cap`, it took a closed week from 30000 to 120000, and said only `OK adjusted 1`.
- **Terms that were set in stages stay in stages,** and NOTES.md advises stages for a large change. I set a rate from February and then from January. A later correction from January left February at the wrong rate. No command lists or removes the later terms.
- **CLOSE may freeze something that the lead didn't mean.** Sent in one write after a SUBMIT that was refused, it closed the week empty. After a PREVIEW of 24000, it closed at 120000, since the admin had replaced the draft meanwhile.
- **A data folder that's moved while the server runs still takes a change.** I moved it and put a copy in its place, and the next BILL was confirmed. After a restart on the copy that invoice was missing, so its number would be used again. The store had noticed within 12 s, and refused later changes.

### What I tried, and found right
- 48,000 random SUBMIT, DROP, CUT, SPLIT, BREAK, DISCARD, ADJUST, CLOSE and POST requests against a model of my own, on three projects with like names and shared people. The refusals, entries, gaps and presence of overlaps agreed. Each PREVIEW was just what got posted, and INVOICE's periods added up to the corrected total.
- 2,000 client calendars at 354 different clock changes, with the day beginning at, inside or just before the change. Each day's minutes and period agreed with Python's, except for Casablanca and Chisinau in 2038 or later. That's probably the databases' versions (2025b and 2026f), which I couldn't confirm.
- A write that fails in BILL, data files removed or replaced while in use, and 200 flipped bits. No damaged books opened with different answers.
- Requests sent together with a half-close, a fatal error or SIGTERM, and commands inside a refused body.
- 400 strangers on a full server, 200 callers who don't read large replies, and 800 refused CLOSEs at once. Others could still work. The limits of one minute and ten minutes held, in real time.
- Contracts with 9,998 rates over 1,976 closed weeks, 468,000 saves with no growth in memory, and README.md's figures for the books' memory and its warning at half.
