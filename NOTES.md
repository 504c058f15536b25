# Notes

## What must always hold
1. No day on a meter is approved twice for the same kind of charge.
2. Payments on a canceled bill move to its replacement without losing a cent, whether or not it was approved, and whether the cancellation and the rebill come on one paper or on two.
3. A meter replacement or a dial rolling over never produces negative consumption.
4. A charge is only dropped if its own utility has since canceled it, or billed all of its days again.
5. The manager is shown every unbilled day and every day that's billed twice, and no other.
6. A building's balance is the approved charges that still stand, less all that was paid.
7. Only the manager approves a bill, and only clerks and the manager see or enter money.
8. Carrying loses no cent, never takes money out of a family or to another utility's bill, and never changes a building's balance with any utility.
9. No bill has something left to pay while another in its family holds a credit.
10. A canceled bill whose entries are all rejected is only entered again if the clerk confirms it.
11. A settlement's parts add up to its amount, and it changes no other utility's or building's balance.
12. A settlement never takes a family past zero, either way, even when clerks act at once.
13. After a reversal, every balance is as if that settlement's parts had never been paid.
14. Recording a payment never approves a bill, and never changes whether it can be approved or which lines stand.
15. Once a bill is approved, every balance is as if its payments had been recorded just after the approval.
16. The same approved bills leave the same lines standing in any order of approval, mistyped ones included.
17. A settlement never has a part on a held bill.

## Other rules
### Bills
- A bill belongs to one building. A summary bill is entered once for each, with that building's lines.
- A line's `first_day` and `last_day` are both charged for. A bill that runs from one reading to the next ends on the day before the second.
- On approval, a bill supersedes a line of an earlier bill from the same utility if it **cancels** that bill; or if it charges the same meter and kind for all of the line's days, and either it's a **correction**, or the line is an **estimate** and the new ones aren't.
- Only an estimate gives way by itself. An actual line takes a bill that's entered as a correction, or as canceling the first.
- A line is never prorated. If a bill covers only some days of an earlier line, the common days count as billed twice, and it can't be approved. If the utility did withdraw the earlier bill, the clerk enters the new one as canceling it.
- Of two bills issued on one day, the one entered second is the later. A bill that's approved after its replacement is superseded at once, and can still be paid.
- A bill supersedes by all of its lines, whether or not they still stand. So a line doesn't come back when the utility cancels its replacement.
- A bill is **mistyped** once it and a **copy** are both approved: a bill with its number and date that cancels it. Its lines then count for nothing, and supersede no line. What it cancels stays canceled.
- Approving the copy brings back each line that the mistyped lines superseded, and lists it in `restored`. If that would bill a day twice, the approval gets `billed_twice`. The preview then has the restored line as `other_line_id`, and the line that it meets, on whichever bill, as `line_id`.
- Such a line stays superseded if another approved bill supersedes it, and is in neither `restored` nor `superseded`. The meter's history then names the first of those bills that was issued, or the copy if there's no other. So a line that passes from the mistyped bill to its copy is in neither list.
- A line that was dropped by a pair approved before lines came back stays dropped, and its bill's money still goes through the mistyped bill to the copy.
- If the slip was in the number or the date, the bill isn't mistyped. A bill that it superseded has to be entered again, with a date no earlier than its own.
- A correction's line gives the whole new amount. An adjustment that gives only the difference is entered as `credit` or `other`.
- A line that shares a day and a meter with an estimated line of its bill is an estimate too.
- A bill's lines must add up to its `total`, which leaves out any balance brought forward, and can't charge one meter's day twice for one kind. Tiers, or several taxes, go in one line with no `rate`. Peak and off-peak registers are separate meters.
- A bill is never edited. A pending one is rejected and entered again, and an approved one is canceled by another. A cancellation may have no lines.
- The **entries** of one bill are those with the same building, utility, number and date. Its **current** entry is the last that isn't rejected. A new entry is refused unless it cancels the current one, if there is one.
- Whatever cancels one of a bill's entries must cancel the current one. If several are missed, the clerk is told of the one that was entered first. A rejected bill that wasn't entered again can still be canceled.
- If every earlier entry of a bill is rejected, and a pending or approved bill cancels any of them, it's only entered again with `?confirm_canceled=true`. The clerk is told of the first such canceling bill that was entered. The new entry then stands until a clerk cancels it too.
- If the totals of the bills in `cancels` add up to more than zero, and the new bill's negative lines take off that much or more, it's only entered with `?confirm_credit=true`. Those bills may be pending or rejected, and the lines of any kind.
- Each flag lifts only its own refusal. Those two come last, `was_canceled` and then `credited_twice`. `already_entered` comes before a missed entry's `cannot_cancel`.

### Payments
- A pending or approved bill can be paid, and a rejected one gets `not_approved`. A `reference` is used once on each bill, not counting the payments of reversed settlements. A refund, or the reversal of a single payment, is a payment with a negative amount.
- A pending bill's preview has the sum of its own payments as `paid`. It's **paid** if that sum isn't zero.
- Once an approved bill cancels a paid pending bill, its payments are carried as if it were approved, so it counts as mistyped if that bill is its copy. It stays pending, has no balance of its own, and supersedes and receives nothing. The payments of any other pending bill wait for its approval.
- A bill is only rejected if its payments add up to zero, and otherwise gets `has_payments`. They stay on record, and their references stay used.
- A bill's replacements are the approved bills that cancel it or superseded one of its lines. A pending or rejected bill gets nothing.
- Take each meter, kind and day of a canceled bill. If no approved bill that cancels it charges for that day again, then the earliest later approved bill of the same utility that does is also a replacement. It stays one if it's superseded in turn, and the money then moves on.
- A mistyped bill's lines make no bill a replacement, nor make it one. So its payments go to the bills that cancel it, and it only gets those of the bills that it cancels.
- The order of approval makes no difference to a canceled bill's replacements. If several bills would supersede one of its lines, the first that was issued counts, whichever the meter's history names.
- The money on a bill that isn't canceled goes first to the replacement that was approved first, since that's the one on record as superseding its line.
- A partly superseded bill pays its remaining lines first, and passes on the rest. Several replacements are paid in order of issue, each up to its total, and the last takes what's left.
- An approved bill and its replacements are one **family**, and so are families that share a bill, however long the chain. A pending bill whose payments are carried joins its replacements in the same way. Other pending bills, and rejected ones, join nothing.
- Once payments have been carried, each bill that holds a credit (a negative `left_to_pay`), in order of issue, pays the bills of its family that have something left to pay, in order of issue, each up to what's left. They may be earlier or later than it. Each such move is one more entry in `carried_out` and `carried_in`, after those for replacements, in the order made.
- What remains of a credit stays on its bill until a settlement draws on it, and lowers the building's balance with that utility.
- All of this is worked out afresh, so a later payment, refund or approval can change it. Payments stay on record as entered.

### Settlements
- A bill is **open** if it's approved and its `left_to_pay` isn't zero. The payables list open and pending bills in order of issue, and pending ones count for nothing.
- A paid pending bill whose payments aren't carried **holds** each approved bill of its utility that it cancels, or shares a meter, kind and day with. That goes by all of both bills' lines, whether or not they stand.
- A utility's open bills in the building **take part** in a settlement, or with `bills`, just those of them that are listed, credits included. A `bills` of null is the same as none. `to_pay` is the sum of what's left to pay on them, and `credit` the sum of their credits.
- The bills are paid the lesser of `to_pay` and `amount` plus `credit`. That sum, less `amount`, is drawn from the credits. Both go in order of issue, each in full before the next. The amount may be zero, or negative for a refund.
- A field that's outside a payment's limits gets 400 first. Then the first of these that applies is given: 404 for the building or the utility; `wrong_bill` unless `bills` lists 1 to 500 of that utility's approved bills there, once each; `already_entered` if any of its bills there has a payment with the reference; `held` if a bill that takes part is held, whatever the amount, naming the first holder of the first such bill in order of issue; `too_much` if the amount is over `to_pay` or a refund is over `credit`; and `nothing_to_settle` if there would be no parts.
- Each part is a payment on its bill, and never changes. It's carried like any other, so what's left in a family may then show on another of its bills, even one that `bills` left out.
- A settlement's amount is at most a billion either way, but a part is as large as its bill needs.
- A settlement is reversed at most once. That adds the opposite of each part to the same bill, entered by whoever reversed it, and frees the reference. `reversed_on` may be before `paid_on`. Later settlements stand.
- A hold stops neither a single payment nor a reversal. A held bill still counts in `to_pay`, `credit` and `net`.
- A single payment may overpay, and may have a settlement's reference if that has no part on its bill.

### Readings and checks
- A meter has at most one reading a day, taken as that day begins. They run from the day after its first to the day after its last.
- A lower reading is a rollover. A change needs `?confirm_rollover=true` if it brings in a long step, which is half a turn or more between two readings, and either that step rolls over or the change adds to the meter's rollovers. So the long step may come before the rollover. More than one turn between readings can't be seen.
- `supply`, `delivery` and `sewer` lines that have a `quantity` are compared with the readings, singly and in unbroken runs, allowing 2% and one unit. Where no reading falls on their dates, those nearby give a least and a most.
- At a rate change, a line that's dearer than another in its run `is_loaded` if it has more than its share by days, and more than the readings show, each by over 2% and one unit.
- An amount may be its quantity times its rate, rounded either way to a cent.
- A failed check doesn't stop an approval, since an estimate is usually off and still has to be paid.

### The report, accounts and limits
- The balance counts the charges of approved bills, and the payments on all bills. So it's the sum of the open bills, less what was paid on pending ones and isn't carried, and so is each utility's.
- Unbilled days and days billed twice are as they'd be if every pending bill were approved, in order of issue.
- Unbilled days are looked for up to yesterday, or the `through` that's given. Days billed twice are looked for on any date.
- Days go by UTC. A reading, a bill or a payment can't be dated after tomorrow, and every date is in 1990 to 2099.
- There's one currency. An amount or a quantity is at most a billion, a rate a million, a dial 9 digits and a multiplier 100,000. A bill has up to 500 lines and 500 cancellations.
- The manager may also do all that clerks and facilities staff do, and so can approve a bill that they entered.
- `ADMIN_TOKEN` is only revoked by changing that setting. A token that's issued for account 1 works beside it, and is revoked like any other.
