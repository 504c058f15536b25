# Notes
README.md explains the words used here, and has the rules that a user needs first.

## What must always hold
1. No day on a meter is approved twice for the same kind of charge.
2. A charge is only dropped if its own utility has since canceled it, or billed all of its days again.
3. The same approved bills leave the same lines standing in any order of approval, mistyped ones included.
4. A canceled bill whose entries are all rejected is only entered again if the clerk confirms it.
5. Payments on a canceled bill move to its replacement without losing a cent, whether or not it was approved, and whether the cancellation and the rebill come on one paper or on two. Carrying never takes money out of a family or to another utility's bill, and never changes a building's balance with any utility.
6. No bill has something left to pay while another in its family holds a credit.
7. A building's balance is the approved charges that still stand, less all that was paid.
8. Recording a payment never approves a bill, and never changes whether it can be approved or which lines stand. Once a bill is approved, every balance is as if its payments had been recorded just after the approval.
9. A settlement's parts add up to its amount, and it changes no other utility's or building's balance. It has no part on a held bill, and never takes a family past zero, either way, even when clerks act at once.
10. After a reversal, every balance is as if that settlement's parts had never been paid.
11. A meter replacement or a dial rolling over never produces negative consumption.
12. The manager is shown every unbilled day and every day that's billed twice, and no other.
13. Only the manager approves a bill, and only clerks and the manager see or enter money.

## Other rules
### Entering bills
- A bill belongs to one building. A summary bill is entered once for each, with that building's lines.
- A line's `first_day` and `last_day` are both charged for. A bill that runs from one reading to the next ends on the day before the second.
- A bill's lines must add up to its `total`, which leaves out any balance brought forward, and can't charge one meter's day twice for one kind. Tiers, or several taxes, go in one line with no `rate`. Peak and off-peak registers are separate meters.
- A correction's line gives the whole new amount. An adjustment that gives only the difference is entered as `credit` or `other`.
- A rejected bill that wasn't entered again can still be canceled.
- `credited_twice` needs the totals of the bills in `cancels` to add up to more than zero. Those bills may be pending or rejected, and the negative lines of any kind.
- The order of refusals is `already_entered`, a missed entry's `cannot_cancel`, `was_canceled` and then `credited_twice`. Each flag lifts only its own. If a message could name several bills, it names the one that was entered first.

### Superseding
- Of two bills issued on one day, the one entered second is the later.
- A bill that's approved after its replacement is superseded at once, and can still be paid.
- A bill supersedes by all of its lines, whether or not they still stand. So a line doesn't come back when the utility cancels its replacement.
- If a restored line would bill a day twice, the preview has it as `other_line_id`, and the line that it meets, on whichever bill, as `line_id`.
- A line that passes from a mistyped bill to another, even to its copy, is in neither `restored` nor `superseded`. The meter's history names the first issued of the other bills that supersede it, or the copy if there's no other.

### Carrying payments
- A rejected bill takes no payment, and gets `not_approved`. Its earlier payments stay on record.
- A `reference` is used once on each bill, not counting the payments of reversed settlements. So a single payment may have a settlement's reference, if that has no part on its bill.
- A bill's replacements are the approved bills that cancel it or superseded one of its lines. For a canceled bill that's the first issued that would supersede the line, whichever the meter's history names. For any other it's the first that was approved.
- Take each meter, kind and day of a canceled bill. If no approved bill that cancels it charges for that day again, then the earliest later approved bill of the same utility that does is also a replacement. It stays one if it's superseded in turn, and the money then moves on.
- A mistyped bill only gets the payments of the bills that it cancels. The exception is a bill that an older slip left dropped, whose money still goes through the mistyped bill to the copy.
- A pending bill whose payments are carried is treated as an approved one would be, so it joins its replacements' family, and is mistyped if its copy cancels it. But it has no balance of its own, and supersedes and receives nothing.
- A partly superseded bill pays its remaining lines first, and passes on the rest. Several replacements are paid in order of issue, each up to its total, and the last takes what's left.
- Families that share a bill are one, however long the chain.
- Once payments have been carried, each credit, in order of issue, pays the bills of its family that have something left to pay, in order of issue, whether they're earlier or later. Each such move is one more entry in `carried_out` and `carried_in`, after those for replacements, in the order made. What remains stays on its bill until a settlement draws on it.
- All of this is worked out afresh, so a later payment, refund or approval can change it.

### Payables and settlements
- The payables list open and pending bills in order of issue. Pending ones count for nothing in `to_pay`, `credit` and `net`, and held ones count in full.
- A hold goes by all of both bills' lines, whether or not they stand. `held` is given whatever the amount, and names the first holder of the first held bill, both in order of issue.
- A settlement's fields have a payment's limits. One that's outside them gets 400, and then a missing building or utility gets 404, before any other refusal. A `bills` of null is the same as none.
- A part is as large as its bill needs, even over a billion, and never changes. It's carried like any other payment, so what's left in a family may then show on another of its bills, even one that `bills` left out.
- A reversal adds the opposite of each part to the same bill, entered by whoever reversed it. `reversed_on` may be before `paid_on`, and later settlements stand.

### Readings and checks
- A meter has at most one reading a day, taken as that day begins. They run from the day after its first to the day after its last.
- A lower reading is a rollover. A change gets `doubtful_rollover`, unless it's sent with `?confirm_rollover=true`, if it brings in a long step, which is half a turn or more between two readings, and either that step rolls over or the change adds to the meter's rollovers. So the long step may come before the rollover.
- `supply`, `delivery` and `sewer` lines that have a `quantity` are compared with the readings, singly and in unbroken runs, allowing 2% and one unit. Where no reading falls on their dates, those nearby give a least and a most.
- At a rate change, a line that's dearer than another in its run `is_loaded` if it has more than its share by days, and more than the readings show, each by over 2% and one unit.
- An amount may be its quantity times its rate, rounded either way to a cent.
- A failed check doesn't stop an approval, since an estimate is usually off and still has to be paid.

### The report and accounts
- Unbilled days and days billed twice are as they'd be if every pending bill were approved, in order of issue.
- Unbilled days are looked for up to yesterday, or the `through` that's given. Days billed twice are looked for on any date.
- A manager may approve a bill that they entered.
- `ADMIN_TOKEN` is only revoked by changing that setting. A token that's issued for account 1 works beside it, and is revoked like any other.
