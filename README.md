# Client Timesheet Closing

This is a TCP server that turns a firm's timesheets into invoices. It's made for a Vietnamese outsourcing firm whose clients' days, holidays and months begin at different times from its own.

A project's lead submits a week of work, and resolves its overlaps and gaps. The server prices the hours by the firm's overtime rules, the contract's caps and the client's billing calendar. Closing the week freezes its *statement*, and each later correction becomes a separate *adjustment*. Together they make the week's *corrected total*. The admin then *bills* a period, which puts those lines on a numbered invoice, and a late correction is carried forward to the next one.

## From an empty folder to an invoice
Run these commands in one bash shell, at the top of this project. Each is followed by what it prints.

First build the server, which takes a few minutes.

```sh
stet build
```

Give each user a secret token, and start the server with an empty folder for its books. The user `admin` sets the terms and issues invoices, and all the others are leads.

```bash
ADMIN_TOKEN=$(openssl rand -hex 16)
HOA_TOKEN=$(openssl rand -hex 16)
export TOKENS=admin:$ADMIN_TOKEN,hoa:$HOA_TOKEN
tmp/main --listen 127.0.0.1:7000 --data "$(mktemp -d)" &
sleep 1
```
```
listening on 127.0.0.1:7000
```

The protocol is plain text, so any TCP client will do, such as `nc 127.0.0.1 7000`. This function needs only bash. It connects, signs in with the token that it's given, sends its input and prints the replies.

```bash
send_as() {
  { echo "LOGIN $1" >&3; cat >&3; echo QUIT >&3; cat <&3; } 3<>/dev/tcp/127.0.0.1/7000
}
```

The admin sets the overtime rules, and adds a client in New York with a project that Hoa leads. An hour of Lan's work costs 3000 cents.

```bash
send_as "$ADMIN_TOKEN" <<'END'
RULES 2027-01-04
normal-day 8:00
normal-week 48:00
longest-break 1:30
rest-days sun
night 22:00 06:00
regular 100 130
overtime 150 200
rest-day 200 270
holiday 300 390
.
CLIENT acme America/New_York 00:00 1 USD
PROJECT web acme hoa
CONTRACT web 2027-01
rate lan 3000
period-cap 160:00
.
END
```
```
OK admin
OK
OK
OK
OK
OK bye
```

Hoa opens a week and submits Lan's hours, which have an overlap and a gap.

```bash
send_as "$HOA_TOKEN" <<'END'
OPEN web 2027-02-01
SUBMIT
lan 2027-02-01T08:00 2027-02-01T12:00 login page
lan 2027-02-01T11:30 2027-02-01T12:00 stand-up
lan 2027-02-01T14:00 2027-02-01T20:00 release
.
ISSUES
END
```
```
OK hoa
OK open
OK entries 1 to 3
* overlap lan 2027-02-01T11:30 2027-02-01T12:00 entry 2 entry 1
* gap lan 2027-02-01T12:00 2027-02-01T14:00
OK 2
OK bye
```

She resolves both, looks at the lines and closes the week. Lan's Monday morning is still January in New York.

```bash
send_as "$HOA_TOKEN" <<'END'
OPEN web 2027-02-01
CUT 1 2027-02-01T11:30 2027-02-01T12:00
BREAK lan 2027-02-01T12:00 2027-02-01T14:00
PREVIEW
CLOSE
END
```
```
OK hoa
OK open
OK
OK
* line lan 2027-02-01 regular client-day=2027-01-31 period=2027-01 minutes=240 rate=3000 percent=100 amount=12000
* line lan 2027-02-01 regular client-day=2027-02-01 period=2027-02 minutes=240 rate=3000 percent=100 amount=12000
* line lan 2027-02-01 overtime client-day=2027-02-01 period=2027-02 minutes=120 rate=3000 percent=150 amount=9000
OK 33000 USD
OK closed 33000 USD
OK bye
```

Later she learns that Lan left an hour earlier, and posts an adjustment.

```bash
send_as "$HOA_TOKEN" <<'END'
OPEN web 2027-02-01
ADJUST
CUT 3 2027-02-01T19:00 2027-02-01T20:00
POST Lan left at seven
END
```
```
OK hoa
OK closed
OK adjusting
OK
OK adjustment 1 -4500 USD
OK bye
```

The admin issues January's invoice, and looks at what February comes to so far.

```bash
send_as "$ADMIN_TOKEN" <<'END'
BILL web 2027-01
INVOICE web 2027-02
END
```
```
OK admin
* statement 2027-02-01 amount=12000
* charge lan regular period=2027-01 minutes=240 rate=3000 percent=100 amount=12000
OK invoice 1 12000 USD
* statement 2027-02-01 amount=21000
* adjustment 1 2027-02-01 amount=-4500
OK 16500 USD
OK bye
```

Stop the server when you're done.

```bash
kill $!
```

For real use, keep the tokens, and give `--data` a folder that lasts. It's `data` by default. The server writes its log to standard error. Nothing is encrypted, so reach it from other machines through a VPN or a TLS tunnel.

## The protocol
A request is one line of UTF-8. RULES, CONTRACT and SUBMIT are followed by a body, which ends with a line that has just a dot. A reply is any number of lines that begin with `* `, and then `OK …` or `ERR code explanation`. src/refusal.stet explains the codes.

Times are whole minutes on the firm's clock (UTC+7), and a week is named by its Monday. Rates are per hour. Rates and amounts are in the currency's smallest unit, such as cents. Names are up to 64 of `a-z 0-9 - _ .`. A note, a reason or a reference can't have tabs or other control characters.

| Command | What it does |
|-|-|
| `LOGIN token`, `QUIT` | Begins and ends a connection. |
| **For the admin** | |
| `RULES monday` | Sets the overtime rules from that week until the next set. All nine lines of the example are required. The last four give the percentage by day and at night. |
| `CLIENT name zone day-starts period-starts currency` | Sets a client's time zone, the time at which its days begin, and the day of the month on which its billing periods begin. Its projects keep their rates and references, so a mistyped currency can be mended until a week is closed. |
| `HOLIDAY [client] date yes\|no` | Adds or removes a holiday of the firm's, or of a client's. |
| `PROJECT name client lead` | Creates a project, or gives it another lead or client. Another client removes its reference and all its contracts for good, and the reply is `OK cleared` if it had any. Its drafts stay. |
| `CONTRACT project period` | Sets the contract from that period until the next one. It has a `rate person amount` for each person, and may have `day-cap H:MM`, `period-cap H:MM` and `holiday-extra percent`. |
| `REFERENCE project text\|none` | Sets the reference that the project's invoices quote from now on, or removes it. The text is the rest of the line. |
| `BILL project period` | Issues the project's next invoice, of its unbilled lines of that period or earlier. |
| `VOID project number reason` | Cancels an invoice, which makes its lines unbilled again. Its number is never reused. |
| **For a project's lead, or the admin** | |
| `OPEN project monday` | Chooses the week for the commands below, and says if it's `open`, `closed` or `adjusting`. |
| `SUBMIT` | Adds entries, all or none. Each line is `person start end [note]`. |
| `ENTRIES`, `ISSUES` | Lists the entries and breaks, or the overlaps and gaps. |
| `DROP entry`, `CUT entry start end`, `SPLIT entry time` | Removes an entry, takes some time out of it, or makes two of it. |
| `BREAK person start end` | Confirms that a gap wasn't worked. To charge for it instead, submit an entry. |
| `PREVIEW` | Shows the lines that CLOSE or POST would now make for this week. |
| `CLOSE` | Freezes the statement, if there are no issues. |
| `ADJUST`, `POST reason` | Enters adjustment mode, in which the entries can be edited again, and ends it with an adjustment, if there are no issues. |
| `DISCARD` | Throws away what hasn't been closed or posted, and ends adjustment mode. |
| `STATEMENT`, `ADJUSTMENT number` | Shows one with its lines. |
| `ADJUSTMENTS` | Lists the statement and its adjustments, with the corrected total. |
| `WEEKS project`, `INVOICE project period` | Lists a project's weeks, or its charges in one billing period. These and the commands below need no OPEN. |
| `UNBILLED project period` | Lists the weeks that hold BILL up, as `waiting`, and then the rows and the total that it would give if none did. |
| `REPRINT project number` | Repeats BILL's reply, with ` void` at the end if the invoice is void. |
| `BILLS project` | Lists the invoices, with who issued or voided each, and the project's billed and unbilled totals. |

A refused request changes nothing. After `ERR unsure` or no reply, a change may have been saved or may be about to be, so wait and look before you send it again. A few seconds is enough, except as "Sending requests together" says. The server closes the connection after `ERR` with `login`, `unknown`, `too-long`, `not-saved` or `unsure`.

### Changing the terms
CONTRACT replaces the whole contract, so a cap that's left out is removed. No command reads the terms back, so keep a copy of what you send.

RULES and CONTRACT hold only until the next ones that have been set. So terms that were set in stages have to be corrected in each stage.

### Closing a week
CLOSE freezes the draft as it is then, even after a refused SUBMIT or someone else's edit. So read the replies to your edits, and look at PREVIEW just before you close. After that, a mistake can only be mended by an adjustment.

### Sending requests together
They're carried out in order, and each reply is sent as soon as its request is done. If you close just your sending side and read on, they're all done and answered.

If you hang up, the server drops the rest once it can tell, which is when your machine refuses a reply. So these may still be carried out:
- The request that was under way. If it was waiting for the limit on saving, that takes about a second for each 10 MB that your user has waiting.
- Any that begin while that request's reply travels to your machine and the refusal comes back. On a local network that's seldom more than one.
- All that had arrived, if no refusal comes back, as when the network is cut or a tunnel goes on taking the replies.

So after hanging up, allow for that wait, and see that the week has stopped changing before you DISCARD or edit it. It's safest to send CLOSE or POST only after reading the earlier replies.

## How a minute is charged
1. **By the firm's calendar,** it's `holiday` or `rest-day` work on those days. Otherwise it's `regular` until the person has worked a normal day, or a normal week of regular minutes, on all projects together. After that it's `overtime`, so the client who got the end of the day pays for it. Any of them may be at `night`.
2. **By the client's calendar,** it's in one day and one billing period, which is named by the month in which it begins. On a `client-holiday`, the contract's extra is added to the percentage.
3. **By the contract,** it's `over-cap` and free once the person has used that client day's cap, or everyone together has used the period's. Caps count minutes, in the order they were worked.
4. A person's minutes that agree in all this on one day make a line. Its amount is minutes ÷ 60 × rate × percent ÷ 100, rounded once, with a half going up.

If a change to another week or to the terms alters what a closed week comes to, that week gets an adjustment in the same save. NOTES.md has the finer rules.

## Invoices
INVOICE is a live sum, which corrections change. What goes to the client is BILL's reply, which never changes.

A line of a statement or an adjustment is *unbilled* unless it's on an invoice that isn't void. BILL takes all the unbilled lines of its period or earlier, including free ones. Periods may be billed in any order, and more than once, and a total may be zero or negative. Each project's invoices are numbered from 1.

After any reference, BILL's reply has a row for each statement or adjustment that gave lines, by week and then number. Then the `charge` rows add up the lines that agree in period, person, kind, rate and percent, sorted in that order. They aren't rounded again, and one with no minutes and no amount is left out. It has no reasons, notes or other projects' names.

BILL is `ERR unresolved` while a week that has a minute in the period, by the client's calendar, is open or being adjusted. That includes untouched weeks, from the earliest that WEEKS lists, so close those empty. Otherwise, it's `ERR empty` if there's no line to take.

When an invoiced hour moves to another project, the first client's credit goes out only at their project's next BILL. Until then, both clients may hold an invoice for that hour, so send that BILL even if the project has ended.

### References
A project may have a reference, such as the client's purchase order number. After `REFERENCE web PO-4471`, BILL's reply begins with `* reference PO-4471`. UNBILLED has that row after any `waiting` rows, even if there's nothing to bill, so check it there first.

An invoice keeps the reference that it was issued with, or its lack of one, so REPRINT is always a true copy. If one went out with the wrong reference or with none, set the right one, VOID the invoice and BILL again.

## Limits
### Sizes and quotas
- Dates are from 2000 to 2099, a rate is at most 1,000,000,000, and a percentage is at most 1,000.
- A line is at most 512 bytes, and a body is at most 10,000 lines.
- A project's week holds 10,000 entries and breaks, for 1,000 people. A project may have 100 weeks in progress.
- A user can't POST to a week once they've caused 1,000 of its adjustments, directly or not. Other users still can.
- A user's commands on weeks are slowed down once they save more than about 10 MB a second. NOTES.md says what counts toward this limit on saving.
- One change of terms may reach 2,000 closed weeks, with 200,000 lines. To go further back, set the same terms in stages, beginning with the latest. A holiday, one week's rules and one period's contract can't be divided, so this quota doesn't apply to them.
- Any one change saves at most 256 MB, even if it can't be divided. So one week's RULES for 60,000 people can be `ERR not-saved`.

### Memory
The books are all kept in memory, as well as on the disk, and closed weeks and invoices are never removed. They take about 5 KB for each week of one person's ordinary work, so five years of 100 people is about 140 MB. Adjustments add to that, and invoices add very little. The largest draft takes about 5 MB. A project has no storage total, so one lead's drafts can fill the memory.

The limit is `STET_MEMORY`, as in `STET_MEMORY=2G`, or else the container's or the machine's memory. The log warns when half of it is used. At three quarters, everyone's changes that add data get `ERR not-saved`, including BILL and VOID. From a little before that, a large request may have its connection reset, and so may a change that arrives while the store is rewriting its log. Nothing is lost, and small queries are still answered. DISCARD still works on a draft of any size, and frees its memory. The lasting cure is to start the server again with more, at least twice what the books take. With less than they take, it can't answer at all.

A large change of terms can need more than twice the books' memory. If it runs out, it gets no reply, and changes nothing. Set the terms in stages, or give the server more memory.

### The data folder
Don't move the data folder while the server runs. It may go on confirming changes for some seconds, and a copy that's put in the folder's place won't have them.

A crash loses nothing that was confirmed. But after a crash, a journal whose end has been cut off, as by an incomplete copy, opens without its last change, and only the log says so. If that change was a BILL, its invoice number will be used again.

### Books from older builds
- An upgrade reprices nothing. If its time zone database moves a client's clocks in a closed week, the difference goes into that week's next adjustment.
- Books from before BILL existed open with every line unbilled, so a project's first invoice also takes whatever was sent by hand. Once an invoice is issued, those older builds won't open the books.
- Projects and invoices from before REFERENCE existed have no reference, and those older builds won't open books that have one.
- A project that was given another client before PROJECT cleared the terms still has those that it inherited.

## What's proved, checked and tested
A rule that's *proved* holds for every input, and the compiler has confirmed it. One that's *checked* is tested by the server as it runs. The rest are *only tested*, on chosen and random examples.

In short, the proofs are about what the books and the invoices hold, and who may change them. Reading requests, writing replies, time zones and surviving a crash are only tested.

### Proved
These rules hold on a new server, and every command keeps them.

**Charges**
- **No minute is charged twice.** A closed week's lines count just the minutes of its closed entries, each on one line. No other week or project counts the same minute of that person's. The proof relies on a check for a clash, which runs at every CLOSE and POST.
- **Splitting changes no charge.** Two drafts of a week that give each person the same minutes come to the same lines and amounts, unless one is refused. SPLIT leaves everyone's minutes as they were.
- **The corrected total is up to date, apart from caps.** Each closed minute has the kind, night, holiday, period, rate and percentage that steps 1 and 2 of "How a minute is charged" give it, under all the closed work and the terms now in force. Each line is rounded as in step 4.
- **When a week is priced, it stays within its caps,** counting what the project's earlier weeks have used.

**Statements and adjustments**
- **No command changes or removes a statement or an adjustment.**
- **A statement and its adjustments add up to the corrected total,** and to the minutes and the amount of each corrected line.

**Invoices**
- **No line is on two invoices,** apart from void ones. BILL takes all the project's unbilled lines of its period or earlier, and no others, at the amounts that were posted.
- **Billed plus unbilled is the sum of the project's corrected totals.**
- **No command changes or removes an invoice, or undoes a VOID.** A project's invoice numbers run from 1 with no holes or repeats.

**Terms**
- **No change of terms gives a closed week another client, calendar or currency.**
- **No client gets another's terms.** A change that gives a project another client leaves it with no reference and no contract. Apart from `REFERENCE project none`, no other change of terms removes either. None changes a draft.
- **REFERENCE changes no amount, and makes no adjustment.** It sets or removes just that project's reference, which nothing else changes but giving the project another client. BILL saves the project's reference in the invoice.

**Users and connections**
- **Only the admin** sets the terms, including references, or issues or voids an invoice.
- **Only a project's lead or the admin** can edit, close or correct its weeks, or ask about its weeks and invoices.
- **Working on a week changes no terms, and no other week's entries.** CLOSE and POST can still add adjustments to other weeks, even another project's.
- **No reply is held back for a later request,** and no request is begun after sending a reply has failed.

The proofs assume that Stet's store works, and that the built-in time zone database doesn't change. They don't cover reading a request or writing a reply, and they don't promise that a valid request is accepted.

### Checked as the server runs
A change isn't saved unless it passes these checks:
- In each billing period whose lines or contract changed, the weeks together are charged for exactly as many minutes as the caps allow, earliest week first. Nobody is over a day's cap, even on a client's day that falls in two weeks. So it's this check, and not a proof, that keeps the caps right after an earlier week or the contract changes.
- A week's lines have as many of each person's minutes as are booked to it.
- No statement or adjustment has changed, and they add up to the corrected total.
- No invoice has changed, except for being marked void.

Whenever a week is priced, the server also checks that the client's days fill it, with no hole or overlap.

### Only tested
- **Edits and prices.** Random histories of edits, gaps, closes, corrections and changes of terms are compared with a plain minute-by-minute model, down to each INVOICE's total. Only tests show that SUBMIT, DROP and CUT make just the edit that was asked for, and which of a week's minutes are free as `over-cap`. Only they show that splitting doesn't get a draft refused, or change other weeks' adjustments.
- **Dates and time zones.** No proof covers turning dates into minutes, including the minute at which a client's day begins, which decides the day and the period of some work. The histories are drawn around both clock changes, a skipped day, short months and a year's end.
- **Replies about invoices.** Their rows and references, and the weeks that hold BILL up, are compared with a model that marks each line by itself.
- **Secrecy.** Another project's rates, caps, amounts, notes, drafts, invoices and reference change no reply to a lead. The test runs a history twice with different secrets, and compares the replies to every kind of request. It doesn't compare how long they take, or the postings' times. NOTES.md says what a lead does learn.
- **The limit on saving.** What each command counts for is compared with what the store writes, and the pace is timed on the built server.
- **Everything else.** That includes signing in, OPEN's own check of who is asking, users who act at once, noticing that a caller has hung up, crashes, the quotas, and DISCARD in full memory.

## The code
These commands prove the claims and run the tests:

```sh
stet prove --thorough
stet test --thorough --scripts
```

The modules are in src/.

| Modules | What they do |
|-|-|
| main, talk, session, access | They start the server, read requests and say who may make them. |
| protocol, bodies, words, names, refusal | They parse requests, and word the refusals. |
| terms, drafts, closing, invoice_commands | They carry out the requests that change something. |
| queries, invoice_replies | They answer the requests that only read. |
| pace | It saves the commands on a week, and limits how fast each user saves. |
| state, books, invoices | They hold the saved tables. |
| save_rules, cap_audit | They have the rules that are proved of every change, or checked before it's saved. |
| pricing, overtime, calendar, contract, lines | They divide a week's work into priced lines. |
| portions | It divides the books into the parts that an invoice takes. |
| sheet, issues, timeline | They hold and check a week's entries, and hold each person's closed work. |
| minutes, week | They count time. |

To follow the proofs, begin at src/save_rules.stet. Other claims are on the functions that they're about, and the main ones have a comment with a bold heading. src/proofs/ has the lemmas, and the modules that only proofs use. Of those, consistency says what's true between any two commands, basis defines what a week comes to, and splitting proves that how entries are cut doesn't matter.

| Tests | What they cover |
|-|-|
| src/NAME.tests | Each tests the module of that name. samples.tests has the values that they share. |
| src/scenes/ | These run the whole server on a simulated network, disk and clock, with a file for each subject. Their helpers are in requests.tests and setups.tests. |
| src/model_comparison.tests | It runs random histories on the server's code and on the three models beside it. |
| test/ | These Python scripts run the built server, for the largest inputs, full memory, the pace of saving, hang-ups and this page's example. |
| slow/ | It tests DISCARD while the store rewrites its log. That takes over a minute, so run it by hand, as its first lines say. |
