# Reviews

## 2027-01-09, of a17a93b
I read the code and its claims, and ran the built server on Postgres. I found one bug. Apart from that bug and the gaps below, these gave the right answers:
- Odd amounts, dates, ids and text, paging, the largest bill, corrected meters, replaced devices, and a rollover on each size of dial.
- Strangers, each role, a revoked token, and one `Idempotency-Key` sent with another caller, body or path.
- Four callers at once who entered, approved, rejected, paid, settled and reversed at random, in 934 buildings. No day stood twice, each balance was the standing lines less the payments, settling the `net` left nothing open, and reversing that restored the payables.
- Reports during 300 approvals of paid bills, and a `kill -9` during 500 settlements that were then all sent again. No money was lost or counted twice.
- 500 meters with 30,000 bills between them. The report took 1.4 s.

Below, each case has a fresh building, one utility and one meter. Lines are `supply` for whole months of 2026, unless they say otherwise.

### Bug: approving a mistyped bill that's already been put right drops another bill's charge
1. E (February 3) estimates January at 500.00, and is approved and paid.
2. Bill "7" (March 3) is for February, at 380.00, but is entered as M with January's days. While it's pending, it gets a debit of 380.00.
3. The clerk enters C, a copy with the same number and date that cancels M and charges for February. C is approved.
4. The manager approves M, as README.md says to: "If a bill that was paid is canceled or replaced while it's pending, approve it too."

**The right answer:** E still stands, 880.00 is owed and paid, and nothing is open. The utility never canceled January or billed it again (rule 4), and C had already withdrawn M's line before M was approved. The program gives this answer itself if the same three bills are approved in the order C, M, E or M, C, E.

**What it did:** M's approval superseded E's line as `estimate_replaced`. The report has `owed` 380.00 and `left_to_pay` -500.00, and the payables show a credit of 500.00 that the utility doesn't owe. January is listed as unbilled. The other three orders end the same way.

It can also leave no trace in the unbilled days. Let E charge 500.00 `supply` and 90.00 `demand` for January, both actual. M is a correction with 20.00 `demand` for January, and C has that as `other`. With E and C approved, 610.00 is owed. Approving M makes it 520.00, and no day is unbilled.

NOTES.md makes mistyped bills an exception to "any order", and says that the dropped bill can be entered again, which did mend the first case. But the preview and the approval list the line as an ordinary replacement, and nothing tells anyone to enter it again. The test "a bill only counts as mistyped once it and its copy are both approved" expects today's answer, so it looks deliberate. I count it as a bug because following README.md leads to a wrong balance.

### Gaps for the owner to decide
Each follows README.md or NOTES.md, and each could cost money. I saw them all.
1. **A debit on a pending bill doesn't stop a second payment.** E (500.00) is pending and paid, and R (620.00) cancels it and is approved. The payables ask for 620.00 where 120.00 is due, and a settlement of 620.00 is taken. That's the third question in NOTES.md. The reverse case isn't there: E is approved and unpaid, and pending R has a debit of 620.00. The payables ask for E's 500.00, and that settlement is taken too. Both end 500.00 overpaid. The payables list the pending bill's id, but not that it was paid.
2. **One debit can be recorded on a bill and again on its replacement.** A (420.00) is paid as "debit 1" and approved. The copy that cancels it has `paid` 0.00 in its preview, and takes "debit 1" again. Once it's approved, 840.00 counts as paid. A settlement's reference can be used again on a replacement in the same way.
3. **A canceled bill can be owed again with no warning.** A (500.00) is approved, and a notice cancels it. A copy that cancels A is then entered and approved, and 500.00 is owed. So it is if the notice names only a pending copy that's then rejected, or if it names an entry whose number was mistyped.
4. **A credit on an estimated bill gives way to an unrelated one.** E estimates January at 100.00, with a `credit` of -50.00 for those days. R charges 120.00, with a `credit` of -5.00. The first credit counts as an estimate and is dropped, so 115.00 is owed and not 65.00. A fee entered as `other` goes the same way.
5. **A payment doesn't follow a rebill to another meter, if the cancellation has its own paper.** A (420.00) is paid, a notice cancels it, and R charges 500.00 for the same days on a second meter. R is open at 500.00 and the notice at -420.00, though the `net` is right. Rule 2 promises that the payment moves, whether there's one paper or two.
6. **An estimate doesn't give way to two bills that share its days between them.** With one estimated line for January and February, and an actual bill for each month, all 59 days show as billed twice. The clerk has to enter one of them as canceling the estimate.
7. **A replaced device that nobody entered can pass as a rollover.** On five digits, 60000 and then 300 is taken without a question, as 40,300 used.
8. **More than one turn of a dial makes an honest bill look wrong.** On four digits, 12,000 used between two readings counts as 2,000, and the bill is `too_high`.
