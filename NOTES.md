# Notes

## Open questions
SPEC.md is a short brief. These were decided without the owner, each on the side that never pays twice.

- **What if a bill covers only some days of an earlier line?** The service doesn't invent a share of the earlier charge. The common days count as billed twice, and the bill can't be approved. If the utility did withdraw the earlier bill, the clerk enters the new one as canceling it.
- **May a later bill replace an actual reading without saying so?** No. Only an estimate gives way by itself. Anything else takes a bill that's entered as a correction, or as canceling the first.
- **Who approves?** The manager, who may also do all that clerks and facilities staff do, and so can approve a bill that they entered.
- **Should a failed consumption check stop an approval?** It doesn't, since an estimate is usually off and still has to be paid.
- **Can one bill cover several buildings?** No. A summary bill is entered once for each building, with that building's lines.

## What must always hold
1. No day on a meter is approved twice for the same kind of charge.
2. Payments on a canceled bill move to its replacement without losing a cent.
3. A meter replacement or a dial rolling over never produces negative consumption.
4. A charge is only dropped if its own utility has since canceled it, or billed all of its days again.
5. The manager is shown every unbilled day and every day that's billed twice, and no other.
6. A building's balance is the approved charges that still stand, less all that was paid.
7. Only the manager approves a bill, and only clerks and the manager see or enter money.
