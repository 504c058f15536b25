# Utility Bills and Rebills

Utility companies often bill on estimated readings, and later cancel or correct those bills. This service keeps track of which charges still count, and of what's really left to pay. Facilities staff enter their own meter readings, clerks enter bills and payments, and a manager approves the bills. The manager's report shows each building's balance, the days that nobody has billed, and the days that were billed twice.

It's an HTTP service that keeps its data in Postgres. SPEC.md is the owner's brief, and NOTES.md has the finer rules.

## How it works
A bill is made of **lines**. Each charges for one meter, one kind of charge and a run of days. A bill is **pending** until it's approved or rejected, and it's never edited. Once it's approved its lines **stand**, which means that they're owed. It can't be approved if two lines would then stand for the same meter, kind and day.

A bill **supersedes** a line of an earlier bill when it takes that line's place, so that the line is no longer owed. Both bills have to be approved, and from the same utility. There are three ways for it to happen:
- The new bill lists the earlier one in `cancels`, which supersedes all of its lines. A bill that only cancels, and has no lines, is called a **notice**.
- The line is an estimate, and the new bill has actual charges for all of its days, on the same meter and for the same kind.
- The new bill is entered with `is_correction`, and charges for all of the line's days, on the same meter and for the same kind.

The bills that take another's place, or bill its canceled days again, are its **replacements**, or rebills. What was paid on the old bill is **carried** to them, which means that it now counts toward them. The payment itself stays on record where it was made.

A bill, its replacements, their replacements and so on are one **family**. A bill that has been overpaid has a **credit**, which pays the other bills of its family. An approved bill is **open** while it has something left to pay, or a credit.

## Running it
It needs Postgres 14 or later, with the `btree_gist` extension that comes with it. These commands serve http://127.0.0.1:8080 on a development database. `ADMIN_TOKEN` signs in the first manager.

    stet build
    export ADMIN_TOKEN=a-token-only-for-trying-it-out
    kit/bin/with-database tmp/main

This example pays an estimate for January, and then replaces it with a bill for January and February. Run it in another shell, while the database is still empty. It needs curl 7.82 or later.

    export ADMIN_TOKEN=a-token-only-for-trying-it-out
    api() { curl -s "127.0.0.1:8080$2" -X "$1" -H "Authorization: Bearer $ADMIN_TOKEN" ${3:+--json "$3"}; echo; }
    api POST /buildings '{"name":"HQ"}'
    api POST /utilities '{"name":"City Power"}'
    api POST /buildings/1/meters '{"name":"Main","unit":"kWh","first_day":"2026-01-01",
      "device":{"serial":"A1","digits":5,"start":99000}}'
    api PUT /meters/1/readings/2026-03-01 '{"value":1500}'
    api POST /bills '{"building_id":1,"utility_id":1,"number":"100","issued_on":"2026-02-03","total":100,"lines":[
      {"meter_id":1,"kind":"supply","first_day":"2026-01-01","last_day":"2026-01-31","is_estimated":true,"amount":100}]}'
    api POST /bills/1/approve
    api POST /bills/1/payments '{"amount":100,"paid_on":"2026-02-10","reference":"check 7"}'
    api POST /bills '{"building_id":1,"utility_id":1,"number":"101","issued_on":"2026-03-03","cancels":[1],"total":274,"lines":[
      {"meter_id":1,"kind":"supply","first_day":"2026-01-01","last_day":"2026-01-31","quantity":1300,"rate":0.10,"amount":130},
      {"meter_id":1,"kind":"supply","first_day":"2026-02-01","last_day":"2026-02-28","quantity":1200,"rate":0.12,"amount":144}]}'
    api GET /bills/2/checks
    api POST /bills/2/approve
    api GET '/buildings/1/report?through=2026-03-31'

The dial rolled over after 1,000 kWh, and the checks find that the new bill's 2,500 match the readings. The 100.00 that was paid is carried to that bill, so the report has 174.00 left to pay, and shows March as unbilled. To see what's due and pay it, go on with these two calls:

    api GET /buildings/1/payables
    api POST /buildings/1/settlements '{"utility_id":1,"amount":174,"paid_on":"2026-03-10","reference":"check 8"}'

In production, run the program with `DATABASE_URL` and a secret `ADMIN_TOKEN`, such as one from `openssl rand -hex 16`. Set `HOST`, `PORT` and `HOSTS` (the names that it answers to) as needed. It creates its own tables. When you upgrade from a build that has no settlements, stop its copies first, since they can't record a payment once the tables have changed.

## Routes
Send `Authorization: Bearer TOKEN`. A manager may use every route. Lists other than readings take `limit`, and the last page's `next` as `after`. A write that's repeated with the same `Idempotency-Key` header within a day gets the first reply, or 409 `already_done` if that was over 1 MiB. Issuing a token ignores that header. A refusal is `{"error": …}`, and many have a `code`.

| Route | Who | What it takes or gives |
|-|-|-|
| `GET, POST /accounts` | manager | `name`, and a `role` of `facilities`, `clerk` or `manager` |
| `POST, DELETE /accounts/:id/token` | manager | Issues a token in place of the last, or revokes it |
| `GET, POST /buildings` | all read, manager adds | `name` |
| `GET, POST /buildings/:id/meters` | all read, facilities add | `name`, `unit`, `first_day`, `device`, and optionally `last_day` and `charges` |
| `GET, PUT /meters/:id` | all read, facilities correct | The same, in full. A `last_day` retires it |
| `GET /meters/:id/readings` | all | Each reading, with what was used since the one before |
| `PUT, DELETE /meters/:id/readings/:day` | facilities | `value`. DELETE also removes a change of device |
| `PUT /meters/:id/replacements/:day` | facilities | The old dial's `final_value`, and the `new_device` |
| `GET, POST /utilities` | clerk | `name` |
| `POST /bills` | clerk | As above, and optionally `is_correction`. See below for `?confirm_canceled=true` and `?confirm_credit=true` |
| `GET /bills`, `GET /bills/:id` | clerk | The list filters by `building_id` and `status` |
| `GET /bills/:id/checks` | clerk | Consumption and prices that look wrong |
| `GET /bills/:id/preview` | clerk | What approving it would supersede and restore, any days that stop it, and what's already `paid` on it |
| `POST /bills/:id/approve` | manager | The lines that it `superseded` and `restored`, or 409 `billed_twice` |
| `POST /bills/:id/reject` | clerk | Sets a pending bill aside, or 409 `has_payments` |
| `GET, POST /bills/:id/payments` | clerk | `amount`, `paid_on`, `reference`. The bill may be pending or approved |
| `GET /bills/:id/balance` | clerk | What's owed, paid, carried in and out, and left to pay |
| `GET /buildings/:id/payables` | clerk | Each utility's open bills with their `held_by`, its pending bills, and its `to_pay`, `credit` and `net` |
| `GET, POST /buildings/:id/settlements` | clerk | `utility_id`, `amount`, `paid_on`, `reference`, and optionally `bills` |
| `GET /settlements/:id` | clerk | A settlement and its `parts` |
| `POST /settlements/:id/reverse` | clerk | `reversed_on`. A second try gets 409 `already_reversed` |
| `GET /meters/:id/history` | clerk | Its lines in order of day, and what superseded each |
| `GET /buildings/:id/report` | manager | Balances, open and pending bills, unbilled days and days billed twice |
| `GET /healthz` | anyone | Whether the server is up. It doesn't ask the database |

A device has a `serial`, its dial's `digits`, its `start` and optionally a `multiplier`. A line's `kind` is `supply`, `delivery`, `sewer`, `demand`, `service`, `tax`, `credit` or `other`. A meter's `charges` are the kinds that it should be billed for every day, by default just `supply`.

**A `PUT` on a meter replaces all of its details.** If it leaves out the `multiplier`, that's reset to 1, which changes all of the meter's past consumption. If it leaves out `charges`, they're reset to `supply`, and if it leaves out `last_day`, the meter is back in service. So send them every time, even just to retire a meter.

## Everyday jobs
### Paying before approval
Record a direct debit on its bill as soon as it's on the bank statement, even if the bill is pending. The bill's preview shows it in `paid`, and the report's `balance` and `by_utility` count it at once. The bill's charges only count once it's approved, so the balance may be that much lower than the open bills add up to.

The debit is carried like any other payment once its bill is approved, or as soon as an approved bill cancels that bill. Until then, the pending bill **holds** each approved bill of its utility that it cancels, or shares a meter, kind and day with, since the debit may have paid for those. The payables list it in their `held_by`, and they can't be part of a settlement. The hold also ends if the pending bill's payments come to zero. It doesn't stop a single payment, or the reversal of a settlement.

A bill can't be rejected until its payments add up to zero, and gets 409 `has_payments`. To take a payment back, or to record a refund, enter a negative amount under a new reference. You can then record the debit on the right bill, under its own reference.

### Settling up
A **settlement** is one payment to a utility that covers several of a building's bills. The payables give each utility's `net`, which is what's left to pay (`to_pay`) less its `credit`. A settlement of that amount leaves nothing open.

The money goes first, and credit covers what it can of the rest. Bills are paid, and credits drawn on, in order of issue, each in full before the next. Send 0 to use credit alone, or a negative amount for a refund. To leave out a disputed bill, list the others in `bills`, along with any whose credit is to be used.

Each of the settlement's `parts` is a payment on its bill, and is negative for credit drawn. If the check bounces or was mistyped, reverse the settlement, and its reference can be used again.

A settlement gets the first of these refusals that applies.

| Refusal | Why |
|-|-|
| 400 `wrong_bill` | `bills` doesn't list 1 to 500 of that utility's approved bills for that building, once each |
| 409 `already_entered` | One of that utility's bills there has a payment with this reference |
| 409 `held` | The pending bill in the message holds one of the bills or credits that would take part. Approve it, or list the bills that aren't held in `bills` |
| 409 `too_much` | The amount is over what's left to pay, or a refund is over the credit. The message has the limit. To overpay, record a single payment |
| 409 `nothing_to_settle` | The amount is 0, and there's no credit or nothing to use it on |

### Putting a mistyped bill right
Reject it if it's pending, and enter it again. If it's approved, enter a **copy**, which is a bill with the same number and date that cancels it. Once both are approved, in either order, the first is **mistyped**. Its lines then count for nothing, and its payments go to the bills that cancel it.

A line that the mistyped bill had superseded stands again by itself, unless another approved bill supersedes it. The copy's preview and approval give that line's id in `restored`. If bringing it back would bill a day twice, the approval gets 409 `billed_twice` and changes nothing. Then reject the copy and enter it as a correction, if it is one, or cancel the other bill.

### Entering a credit note
If the note withdraws a bill, list that bill in `cancels`, and leave out the printed line that reverses it, since canceling already removes the charge. Enter any other lines, with their sum as the `total`. A note with no others has `"lines":[]` and `"total":0`. If it only takes something off a bill that still stands, enter it as a `credit` line, and cancel nothing.

A bill whose negative lines take off all that it cancels, or more, gets 409 `credited_twice` and isn't saved. If it's right as it is, send it again with `?confirm_credit=true`. The copy of a bill that has a large credit may need this too.

### Entering a canceled bill again
The **entries** of one bill are those with the same building, utility, number and date. A cancellation names one entry, and doesn't follow the bill to another, since the service can't know what the clerk meant. It warns instead. Each of these refusals gives a bill's id, and saves nothing.

| Refusal | Why | What the clerk does |
|-|-|-|
| 409 `was_canceled` | All of this bill's entries are rejected, and the pending or approved bill in the message cancels one of them | Look at that bill. If the utility did cancel this one, leave it out, since nothing is owed on it. If it's needed on record, or the cancellation was a mistake, send it again with `?confirm_canceled=true`. Once approved it's owed in full, so unless it really is, also enter a notice that cancels the new entry |
| 400 `cannot_cancel` | `cancels` lists an entry of a bill, but not the last one that isn't rejected, which is in the message | Put that id in `cancels`, beside the other or in its place. The flag doesn't lift this. If the message has no id, `cancels` repeats a bill, or lists one that isn't an earlier bill of this utility and building |
| 409 `already_entered` | The entry in the message has this number and date, and isn't rejected | If that entry is wrong, reject it while it's pending, or else list it in `cancels` |

## Limits
### Sizes
- There's one currency. An amount or a quantity can be up to a billion, and a rate up to a million.
- A bill can have 500 lines and cancel 500 bills, and a settlement can list 500.
- A dial can have 9 digits, and a multiplier of up to 100,000.
- Days go by UTC, and every date is in the years 1990 to 2099. A reading, a bill or a payment can't be dated after tomorrow.
- A building with 60,000 lines gets its report in about a second, and one with 120,000 bills in a few. An approval that changes 60,000 lines takes three to seven seconds.

### Bills that need a clerk's care
- **A line is never split.** If a new bill covers only some of an estimate's days, those count as billed twice, even if a second bill covers the rest. Enter one of them as canceling the estimate.
- **A line counts as an estimate if it shares a meter and a day with an estimated line of its bill.** So an actual charge beside an estimated one gives way to a later bill for its days, and the report shows no day billed twice. A credit or a fee on an estimated bill is likewise dropped for an unrelated one of the same kind.
- **What a mistyped bill cancels stays canceled,** even if the slip was in `cancels`. Enter the dropped bill again, as a copy that cancels it.
- **Older slips aren't undone.** A line stays dropped if the mistyped bill and its copy were both approved before the upgrade that added `restored`. Enter that line's bill again in the same way.
- **A slip in the number or the date doesn't make a bill mistyped.** Enter any bill that it superseded again, with a date no earlier than the wrong bill's.
- **A copy overtakes a bill of the same date that was entered before it.** So if two corrections share a date, putting the first one right supersedes the second.
- **A credit note that reverses less than it cancels isn't noticed.** That amount comes off on top of the cancellation.
- **A canceled bill can be owed again with no warning,** until a clerk cancels the new entry. There are four ways:
  - The number or the date was mistyped, so the new entry counts as another bill.
  - The bill has an entry that isn't rejected, and is entered again as a copy that cancels that entry.
  - A notice names only a pending copy, which is then rejected while the first entry stands. Naming both avoids this.
  - The bills were saved before the warnings were added.

### Payments
- **A payment's reference is only checked on its own bill.** So one debit, or a settlement's check, can be recorded again on the bill's replacement, and then counts twice. A preview's `paid` doesn't show what would be carried in.
- **A payment doesn't follow a bill to another meter, if a separate notice canceled it.** The notice then has a credit and the new bill looks unpaid, though the `net` is right.

### Meters and checks
- **A meter can't be sent back just as `GET` gave it,** since a `PUT` refuses its `id` and `building_id`. A `PUT` also resets what it leaves out, as Routes says.
- **A new device that nobody entered can pass as a rollover.** On five digits, 60000 and then 300 is taken as 40,300 used.
- **A reading that's mistyped too high can add a whole turn.** On five digits, 9000, 81000 (for 18000) and 27000 are all taken without a question, as 127,000 used and not 27,000.
- **More than one turn between two readings can't be seen.** On four digits, 12,000 used counts as 2,000, so an honest bill is called `too_high`.
- **A bill that couldn't be checked doesn't get `needs_a_look`.** Until there's a reading after its last day, even a huge overcharge only has the verdict `unknown`.
- **Bills are checked one at a time.** With one reading for a quarter, three monthly bills can each charge for the whole quarter's use, and all be `within_bounds`.

## What's proved
`stet prove` checks these statements for every input on which the code returns an answer. They're about the functions that decide, and the order of a route's steps. No proof sees the database, so loading the rows, and saving and showing the answer, are always only tested.

**Bills**
- No approval bills a day twice. If no day is billed twice so far, the check objects exactly when one would be, and the route then approves nothing. That goes for the lines that a copy brings back on a meter too.
- An approval supersedes exactly the lines that the rules say, and gives the right bill and reason for each. A line only goes if its own utility cancels it, or charges for all of its days again.
- Two approvals leave the same lines standing in either order, unless one of them makes a bill mistyped.
- A line that a mistyped bill superseded stands again exactly when no other bill supersedes it. If the meter's other lines were right, the order of approval then leaves no trace.
- The three warnings about entering a bill again come in exactly the right cases, with the right id.
- If the bills that a new one cancels add up to more than zero, a line that reverses all of that is refused, unless the clerk confirms it. A bill with no negative line, or no cancellation, never gets that refusal.
- A bill is only rejected if its payments were found to add up to zero.
- A meter's unbilled days for a kind are exactly its days in service, up to `through`, that have no line. Its days billed twice are exactly those that have two or more. Both count pending bills as if they were approved.

**Money**
- Carrying never loses or makes up a cent, and never moves money out of a family or to another utility.
- A bill's replacements are exactly those that NOTES.md says, and each gets its share in order of issue. A bill that's wholly replaced keeps nothing. That the bills were loaded in order of issue is checked on every call.
- A debit on a pending bill is carried exactly when an approved bill cancels that bill.
- No bill has something left to pay while another in its family has a credit.
- What's left to pay on a bill is what it owes, less what was paid on it and carried in, plus what was carried out.
- The bills that hold an open bill are found exactly, and a settlement has no part on a bill that it's told is held.
- A settlement gets each of its five refusals in exactly the right cases. Otherwise its parts add up to its amount, come in the right order, and take no bill past zero.

**Readings**
- Consumption is never negative. Each reading is measured on the dial that was in place, and no day is skipped or counted twice.
- Suppose that the readings are right, and less than a full turn apart. Then a quantity within 2% and one unit of what was really used is never called too high or too low. Any other quantity is, if there's a reading at each end of its days.
- The checks of a price and of a rate change follow their rules in NOTES.md.

**Locks and queries**
- A route locks the building before it decides on a bill, writes a payment, or loads what a new bill or a settlement is checked against. It locks a meter before it writes its readings.
- Where a decision looks at just some of a building's bills or lines, those give the same answer as all of them would.

## What's only tested
These jobs have tests, and no proof:
- **Mistyped bills.** Finding which bills are mistyped, and which lines they had superseded, is only tested, and the proofs start from those two lists. So is gathering the clashes of restored lines from each meter, and naming the bill that keeps a line superseded.
- **Replies.** The status and message of a refusal, the days in a preview's `billed_twice`, the order of `restored` and `held_by`, and the bills named in `carried_in` and `carried_out` are only tested.
- **Entering a bill.** The `cannot_cancel` that has no id is only tested. So is a credit note whose reversal is spread over several lines, or is just too small.
- **The report and the payables.** The report's totals, its asking about every meter and kind, and which bills the payables list are only tested.
- **Settlements.** Passing the holds to a settlement, which holder a refusal names, finding a used reference and all of a reversal are only tested.
- **Readings.** The size of a dial's full turn, the warning about a doubtful rollover, which lines are checked and `needs_a_look` are only tested.
- **Access and locks.** Who may use each route is only tested, and so is that a lock is on the right row and makes others wait. Nothing proves that a route doesn't set a bill's status by SQL of its own.

`stet test --scripts` runs the tests, which are of four kinds:
- Examples run the whole server, often with several callers at once. They also lose replies, take the database down, upgrade old tables, and try every route as each role.
- Generated runs compare the server with a plain model that goes day by day (src/model/rules.tests). They enter, approve, pay, correct and settle bills, and compare every line, balance and reported day. Another model covers bills that are entered again (src/bills.tests).
- The queries that pick rows for an approval, a new bill and a balance are compared with the definitions that the proofs use.
- The scripts in test/ run the built server at the largest sizes, and check that its time grows in step with the bills. slow/ten_years.py loads 120,000 bills, and has to be run by hand.

Postgres also checks these rules whenever something is saved, so a faulty route couldn't break them:
- No two lines stand on one meter's day for one kind, and only an approved bill's lines stand. It doesn't check that a superseded line had a reason to go.
- A new bill is pending, adds up, has only its building's meters, and cancels only its own utility's earlier bills there. A decision is final, and only a manager approves.
- No bill, line or payment is deleted, and no payment is changed. A reference is used once on a bill, and a rejected bill's payments add up to zero.
- A settlement's parts add up, and are on its own utility's approved bills for its building. A reversal undoes each part, and is final.
