# Utility Bills and Rebills

An HTTP service on Postgres that fits estimated, corrected and reissued utility bills into one history per meter. It decides which lines supersede which, checks them against your own readings, carries payments onto replacements, settles up with a utility in one payment, and shows each building's unbilled days, days billed twice and true balance. SPEC.md is the brief, and NOTES.md has the finer rules.

## Running it
It needs Postgres 14 or later, with the `btree_gist` extension that comes with it.

    stet build
    export ADMIN_TOKEN=$(openssl rand -hex 16)
    kit/bin/with-database tmp/main

That serves http://127.0.0.1:8080 on a development database. In production, run the program with `DATABASE_URL`, and set `HOST`, `PORT` and `HOSTS` (the names that it answers to) as needed. It creates its own tables. `ADMIN_TOKEN` signs in the first manager. When you upgrade from a build that has no settlements, stop its copies first, since they can't record a payment once the tables have changed.

In another shell with the same token, pay an estimate and then replace it:

    api() { curl -s "127.0.0.1:8080$2" -X "$1" -H "Authorization: Bearer $ADMIN_TOKEN" ${3:+--json "$3"}; echo; }
    api POST /buildings '{"name":"HQ"}'
    api POST /utilities '{"name":"City Power"}'
    api POST /buildings/1/meters '{"name":"Main","unit":"kWh","first_day":"2026-01-01",
      "device":{"serial":"A1","digits":5,"start":99000}}'
    api PUT /meters/1/readings/2026-03-01 '{"value":1500}'
    api POST /bills '{"building_id":1,"utility_id":1,"number":"100","issued_on":"2026-02-03","total":100,"lines":[
      {"meter_id":1,"kind":"supply","first_day":"2026-01-01","last_day":"2026-01-31","is_estimated":true,"amount":100}]}'
    api POST /bills/1/approve
    api POST /bills/1/payments '{"amount":100,"paid_on":"2026-02-10","reference":"check 7"}'
    api POST /bills '{"building_id":1,"utility_id":1,"number":"101","issued_on":"2026-03-03","cancels":[1],"total":274,"lines":[
      {"meter_id":1,"kind":"supply","first_day":"2026-01-01","last_day":"2026-01-31","quantity":1300,"rate":0.10,"amount":130},
      {"meter_id":1,"kind":"supply","first_day":"2026-02-01","last_day":"2026-02-28","quantity":1200,"rate":0.12,"amount":144}]}'
    api GET /bills/2/checks
    api POST /bills/2/approve
    api GET '/buildings/1/report?through=2026-03-31'

The dial rolled over after 1,000 kWh, and the rebill's 2,500 match it. The report has 174.00 left to pay, and March unbilled. The payment would also have reached the rebill if the cancellation had come on a paper of its own, with no lines.

## Routes
Send `Authorization: Bearer TOKEN`. A manager may use every route. Lists other than readings take `limit`, and the last page's `next` as `after`. A write that's repeated with the same `Idempotency-Key` header within a day gets the first reply, or 409 `already_done` if that was over 1 MiB. Issuing a token ignores that header. A refusal is `{"error": …}`, and many have a `code`.

| Route | Who | What it takes or gives |
|-|-|-|
| `GET, POST /accounts` | manager | `name`, and a `role` of `facilities`, `clerk` or `manager` |
| `POST, DELETE /accounts/:id/token` | manager | Issues a token in place of the last, or revokes it |
| `GET, POST /buildings` | all read, manager adds | `name` |
| `GET, POST /buildings/:id/meters` | all read, facilities add | `name`, `unit`, `first_day`, `device`, and optionally `last_day` and `charges` |
| `GET, PUT /meters/:id` | all read, facilities correct | The same. A `last_day` retires it |
| `GET /meters/:id/readings` | all | Each reading, with what was used since the one before |
| `PUT, DELETE /meters/:id/readings/:day` | facilities | `value`. DELETE also removes a replacement |
| `PUT /meters/:id/replacements/:day` | facilities | The old dial's `final_value`, and the `new_device` |
| `GET, POST /utilities` | clerk | `name` |
| `POST /bills` | clerk | As above, and optionally `is_correction`. See below for `?confirm_canceled=true` and `?confirm_credit=true` |
| `GET /bills`, `GET /bills/:id` | clerk | The list filters by `building_id` and `status` |
| `GET /bills/:id/checks` | clerk | Consumption and prices that look wrong |
| `GET /bills/:id/preview` | clerk | What approving it would supersede and restore, any days that stop it, and what's already `paid` on it |
| `POST /bills/:id/approve` | manager | The lines that it `superseded` and `restored`, or 409 `billed_twice` |
| `POST /bills/:id/reject` | clerk | Sets a pending bill aside, or 409 `has_payments` |
| `GET, POST /bills/:id/payments` | clerk | `amount`, `paid_on`, `reference`. The bill may be pending or approved |
| `GET /bills/:id/balance` | clerk | What's owed, paid, carried in and out, and left to pay |
| `GET /buildings/:id/payables` | clerk | Each utility's open bills with their `held_by`, its pending bills, and its `to_pay`, `credit` and `net` |
| `GET, POST /buildings/:id/settlements` | clerk | `utility_id`, `amount`, `paid_on`, `reference`, and optionally `bills` |
| `GET /settlements/:id` | clerk | A settlement and its `parts` |
| `POST /settlements/:id/reverse` | clerk | `reversed_on`. A second try gets 409 `already_reversed` |
| `GET /meters/:id/history` | clerk | Its lines in order of day, and what superseded each |
| `GET /buildings/:id/report` | manager | Balances, open and pending bills, unbilled days and days billed twice |
| `GET /healthz` | anyone | Whether the server is up. It doesn't ask the database |

A device has a `serial`, its dial's `digits`, its `start` and optionally a `multiplier`. A line's `kind` is `supply`, `delivery`, `sewer`, `demand`, `service`, `tax`, `credit` or `other`. A meter's `charges` are the kinds that it should be billed for every day, by default just `supply`.

## Paying before approval
Record a direct debit on its bill as soon as it's on the bank statement, even if the bill is pending. Its reference is then used, the bill's preview shows it in `paid`, and the report's `balance` and `by_utility` count it. The bill's charges only count once it's approved, so until its payments are carried the balance is that much lower than the open bills add up to. A pending bill is never open, and takes no part in a settlement.

On approval the payments are in the bill's `paid_directly`, and are carried like any others. They're carried as soon as an approved bill cancels it, too, though it stays pending.

Until then, a pending bill whose payments don't add up to zero **holds** each approved bill of its utility that it cancels, or shares a meter, kind and day with. The payables list it in those bills' `held_by`, and they can't be settled. The hold ends when it's approved, an approved bill cancels it, or its payments are taken back. A single payment is still taken.

A bill can't be rejected until its payments add up to zero, and gets 409 `has_payments`. So if it was mistyped, or the debit was put on the wrong bill, record the opposite amount under a new reference. Then reject it if need be, and record the debit on the right bill, where it can have its own reference again.

## Settling up
The payables give each utility's `net`, which is its open bills less its credits. A settlement of that amount leaves nothing open. To go on from the example above:

    api GET /buildings/1/payables
    api POST /buildings/1/settlements '{"utility_id":1,"amount":174,"paid_on":"2026-03-10","reference":"check 8"}'

The money goes first, and credit covers what it can of the rest, both in order of issue. Send 0 to use credit alone, or a negative amount for a refund. To leave out a disputed bill, list the others in `bills`, along with any whose credit is to be used. Each of the `parts` is a payment on its bill, and is negative for credit drawn. If the check bounces or was mistyped, reverse the settlement, and its reference can be used again.

| Refusal | Why |
|-|-|
| 400 `wrong_bill` | `bills` doesn't list 1 to 500 of that utility's approved bills for that building, once each |
| 409 `already_entered` | One of that utility's bills there has a payment with this reference |
| 409 `held` | The pending bill in the message holds one of the open bills. Approve it, or list the bills that aren't held in `bills` |
| 409 `too_much` | The amount is over what's left to pay, or a refund is over the credit. The message has the limit. To overpay, record a single payment |
| 409 `nothing_to_settle` | The amount is 0, and there's no credit or nothing to use it on |

## Putting a mistyped bill right
Reject it if it's pending, and enter it again. If it's approved, enter a copy with the same number and date that cancels it. Once both are approved, in either order, the mistyped lines count for nothing, and the bill's payments go to the bills that cancel it. A line that it superseded stands again, unless another approved bill supersedes it, and the copy's preview and approval give its id in `restored`. If that would bill a day twice, the approval gets 409 `billed_twice` and changes nothing. Then reject the copy and enter it as a correction, if it is one, or cancel the other bill.

There are two limits. In both, enter the dropped bill again, as a copy that cancels it.
- What a mistyped bill cancels stays canceled, even if the slip was in `cancels`.
- A line stays dropped if the mistyped bill and its copy were both approved before the upgrade that added `restored`.

## Entering a credit note
If the note withdraws a bill, list that bill in `cancels`, and leave out the printed line that reverses it, since canceling already removes the charge. Enter any other lines, with their sum as the `total`. A note with no others has `"lines":[]` and `"total":0`. If it only takes something off a bill that still stands, enter it as a `credit` line, and cancel nothing.

A bill whose negative lines take off all that it cancels, or more, gets 409 `credited_twice` and isn't saved. If that really is a further credit, send it again with `?confirm_credit=true`. A smaller reversal isn't noticed, and comes off on top of the cancellation.

## A canceled bill that's entered again
A cancellation names one entry, and doesn't follow the bill to another, since the service can't know what the clerk meant. It warns instead. Entries of one bill have the same building, utility, number and date. Each of these refusals gives a bill's id, and saves nothing.

| Refusal | Why | What the clerk does |
|-|-|-|
| 409 `was_canceled` | All of this bill's entries are rejected, and the bill in the message cancels one of them | Look at that bill. If the utility did cancel this one, leave it out, since nothing is owed on it. If it's needed on record, or the cancellation was a mistake, send it again with `?confirm_canceled=true`. Once approved it's owed in full, so unless it really is, also enter a notice that cancels the new entry |
| 400 `cannot_cancel` | `cancels` lists an entry of a bill, but not the last one that isn't rejected, which is in the message | Put that id in `cancels`, beside the other or in its place. The flag doesn't lift this. If the message has no id, `cancels` repeats a bill, or lists one that isn't an earlier bill of this utility and building |
| 409 `already_entered` | The entry in the message has this number and date, and isn't rejected | If that entry is wrong, reject it while it's pending, or else list it in `cancels` |

In these cases there's no warning, and the entry that stands is owed until a clerk cancels it:
- The slip was in the number or the date, so the new entry counts as another bill.
- A canceled bill has an entry that isn't rejected, and is entered again as a copy that cancels that entry.
- A notice names only a pending copy, which is then rejected while the first entry stands. Naming both avoids this.
- The bills were saved before these refusals were added.

## What's proved
The proofs are about the functions that decide, for any input on which they return, and about the order of a route's steps. Two gaps run through them:
- **SQL is only tested.** That covers loading what a decision needs, and saving and showing its answer.
- **Which bills are mistyped is only tested,** and so is which lines their own lines had superseded. The proofs start from those two lists.

### Bills
- **Days approved twice** (src/history.stet). If no day is billed twice so far, a bill clashes exactly when it would bill a meter's day twice for one kind. The same goes for the lines that a copy brings back on a meter. The route only approves a bill if it found no clash of either sort. Gathering the second sort from each meter, and the clashing days that a preview lists, are only tested.
- **Superseding** (src/history.stet). An approval drops exactly the lines that NOTES.md says, and lists each with the bill that superseded it and the reason. A line only goes if a later bill of its own utility cancels it, or isn't mistyped and charges for all of its days. Unless one of them makes a bill mistyped, two approvals leave the same lines standing in either order.
- **Bringing lines back** (src/restoring.stet, src/proofs/outlook.stet). A line that a mistyped bill superseded stands again exactly when no other bill supersedes it. If the meter's other lines were right, the papers alone then say which of its lines stand, whatever the order of approval was. The order of `restored`, and the bill that's then on record for a line that stays superseded, are only tested.
- **Entering a bill again** (src/entries.stet). A new bill gets `was_canceled`, `cannot_cancel` or `already_entered`, with the right id, in exactly the cases that NOTES.md gives, and the route then fails. So a canceled bill whose entries are all rejected is refused unless the clerk confirms it. The `cannot_cancel` that has no id, and each refusal's status and message, are only tested.
- **Credit notes** (src/entries.stet, src/bills.stet). If the canceled bills add up to more than zero, a line that takes all of that off is noticed, and the route then fails unless the clerk confirms it. A bill with no negative line, or no cancellation, never gets this refusal. A reversal that's spread over several lines, and one that's just too small, are only tested.
- **Rejecting** (src/approvals.stet). The route only rejects a bill if it asked for the sum of its payments, and got zero.
- **Unbilled days and days billed twice** (src/outlook.stet). Both go by the lines that would stand if every pending bill were approved. A meter's unbilled days for a kind are exactly its days in service, up to `through`, that have no line. Its days billed twice are exactly those with two or more, on any date. That the report asks about every meter, with its own dates and kinds, is only tested.

### Money
- **A bill's replacements** (src/replacements.stet, src/ledger.stet). They're exactly the bills that NOTES.md says, and each is a later approved bill of the same utility. If the utility charges for a canceled day again, on the same meter and for the same kind, so does one of the replacements. A paid pending bill is treated in the same way exactly when an approved bill cancels it. A canceled bill's replacement has to cancel it if either of them is mistyped.
- **Carrying payments** (src/carry.stet). No cent is lost or made up, and money moves only from a bill to its replacements. A bill that's wholly replaced keeps nothing. One that's partly replaced keeps up to what it still charges. Several replacements are paid in order of issue, each up to its total, and the last takes the rest.
- **Sharing credits** (src/families.stet), which comes after carrying. Two bills are in one family exactly when a chain of replacements joins them. A credit pays the bills of its own family in order of issue, and neither goes past zero. Afterward no bill has something left to pay while another in its family holds a credit, and each family's balance is unchanged.
- **Balances** (src/ledger.stet). What's left to pay on a bill is what it owes, less what was paid on it and carried in, plus what was carried out. For a building, and for each utility there, that adds up to what's owed less what was paid, leaving out the payments on pending bills that aren't carried. Which bills are named in `carried_in` and `carried_out` is only tested, and so are the report's totals.
- **Holds** (src/holds.stet, src/parts.stet). A bill's holders are exactly the pending bills that NOTES.md says, and a settlement that isn't refused has no part on a bill that has one. Passing them from the one to the other, the order of `held_by`, and which of several holders a refusal names are only tested.
- **Settlements** (src/parts.stet). A settlement gets each of its five refusals, with the right limit, in exactly the cases that NOTES.md gives, and the route then fails. Otherwise its parts add up to its amount. Each is on an open bill of that utility that wasn't left out, and is no more than that bill has left to pay or holds in credit, so no family is taken past zero. The money goes before any credit, and each bill is paid or drawn on in full before the next. `to_pay` and `credit` are added up correctly. Which bills the payables list, finding a used reference, and all of a reversal are only tested.

### Readings
- **Consumption** (src/dials.stet). It's never negative. Each reading is measured on the dial that was in place, as the distance forward from its last position, and no day up to the last reading is skipped or counted twice. The measuring fails only on a value that its dial can't show. The size of a dial's full turn, and the warning about a doubtful rollover, are only tested.
- **Checks on a bill** (src/consumption.stet). Each line, and each unbroken run of lines, gets the verdict that NOTES.md gives, and `is_loaded` and the check of a price follow their rules. Suppose that the readings are right, and the dial made less than a full turn between each and the next. Then a quantity within 2% and one unit of what was really used is never called too high or too low. Any other quantity is, if there's a reading at each end of its days. Which lines are checked, and `needs_a_look`, are only tested.

### Locks and queries
- **Locks** (src/main.stet, and the routes). A building is locked before a bill is approved or rejected, and before a payment is written or its reference is looked up. It's also locked before a new bill's entries or a settlement's balances and holds are loaded. A meter is locked before its readings are written. That a lock is on the right row and makes others wait is only tested. Nothing proves that a route doesn't set a bill's status by SQL of its own.
- **Loading only some rows** (src/proofs/). Approving a bill, entering one, finding replacements and working out one meter each look at just a part of the building's bills or lines. That part is proved to give the same answer as the whole. That the queries return it is only tested.

## What's only tested or checked at run time
- Postgres checks at each commit that no two lines stand on one meter's day for one kind, that only an approved bill's lines stand, that a decision is final and an approval is a manager's, that a payment is made on a pending or approved bill and is never changed or deleted, and that a bill is only rejected if its payments add up to zero. A new bill has to be pending, add up, have only its building's meters, and cancel only its own utility's earlier bills for that building. No bill or line can be deleted. It doesn't check that a superseded line had a reason to go.
- Postgres also checks that a reference is used once on a bill, not counting reversed settlements, and that a settlement's parts add up to its amount and are on its own utility's approved bills for its building. A reversal has to undo each part, and is final.
- Each balance checks that its bills came in order of issue.
- Generated runs compare the whole server with a day-by-day model: each saved line, each bill's balance, and the report's days (src/model.tests). Their bills have several meters, kinds, lines and cancellations, and no approval may change the days that the report foresaw. Many pay bills while they're pending, which may change nothing in a preview but `paid`, and has to give the balances that paying after approval would. Some put mistyped bills right, and compare what's restored. Many end with settlements and reversals, often beside paid pending bills, whose parts, refusals, holds and payables are compared too. No settlement may have a part on a held bill. Other runs enter, cancel and reject bills that share a number and date, and compare each answer with a model, and the entries that are loaded with the proof's definition (src/bills.tests).
- The queries for an approval and for a balance are compared with the definitions that the proofs use, on every run of days in a short window. The report's queries are tested by the model and by examples, and doubtful rollovers by examples.
- Every route is tried as each role, and facilities staff get the same replies with or without a bill and its payment (src/access.tests). Approvals, rejections, payments, settlements, reversals, bills and readings that race are tested. So are a payment and a settlement whose replies are lost, an outage of the database, and an upgrade from the tables before settlements.
- test/largest.py runs the built server on 60,000 lines in one building, and 13,000 readings of one meter. A report takes under a second, even with 4,000 cancellations pending, and a rebill that supersedes all of those lines about five. Once they're all canceled and billed again, a bill's balance takes about a second, and a report one or two. A report on a family of 12,000 bills takes under a second, and so does a notice for 500 bills that have 24 entries each. A settlement of 12,000 bills takes about two seconds, and so does reversing it. A copy that brings back 60,000 lines takes about five seconds, and the payables under a second with that many held.
- test/many_meters.py gives each meter bills of its own, and checks that the time of a report, the payables, a balance and a preview grows in step with them. slow/ten_years.py isn't in the gate. It has 1,000 such meters and 120,000 bills, whose report takes two or three seconds.
