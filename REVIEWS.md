# Reviews

## 2027-01-09, of a17a93b
I read the code and its claims, and ran the built server on Postgres. I found one bug. Apart from that bug and the gaps below, these gave the right answers:
- Odd amounts, dates, ids and text, paging, the largest bill, corrected meters, replaced devices, and a rollover on each size of dial.
- Strangers, each role, a revoked token, and one `Idempotency-Key` sent with another caller, body or path.
- Four callers at once who entered, approved, rejected, paid, settled and reversed at random, in 934 buildings. No day stood twice, each balance was the standing lines less the payments, settling the `net` left nothing open, and reversing that restored the payables.
- Reports during 300 approvals of paid bills, and a `kill -9` during 500 settlements that were then all sent again. No money was lost or counted twice.
- 500 meters with 30,000 bills between them. The report took 1.4 s.

Below, each case has a fresh building, one utility and one meter. Lines are `supply` for whole months of 2026, unless they say otherwise.

### Bug: approving a mistyped bill that's already been put right drops another bill's charge
1. E (February 3) estimates January at 500.00, and is approved and paid.
2. Bill "7" (March 3) is for February, at 380.00, but is entered as M with January's days. While it's pending, it gets a debit of 380.00.
3. The clerk enters C, a copy with the same number and date that cancels M and charges for February. C is approved.
4. The manager approves M, as README.md says to: "If a bill that was paid is canceled or replaced while it's pending, approve it too."

**The right answer:** E still stands, 880.00 is owed and paid, and nothing is open. The utility never canceled January or billed it again (rule 4), and C had already withdrawn M's line before M was approved. The program gives this answer itself if the same three bills are approved in the order C, M, E or M, C, E.

**What it did:** M's approval superseded E's line as `estimate_replaced`. The report has `owed` 380.00 and `left_to_pay` -500.00, and the payables show a credit of 500.00 that the utility doesn't owe. January is listed as unbilled. The other three orders end the same way.

It can also leave no trace in the unbilled days. Let E charge 500.00 `supply` and 90.00 `demand` for January, both actual. M is a correction with 20.00 `demand` for January, and C has that as `other`. With E and C approved, 610.00 is owed. Approving M makes it 520.00, and no day is unbilled.

NOTES.md makes mistyped bills an exception to "any order", and says that the dropped bill can be entered again, which did mend the first case. But the preview and the approval list the line as an ordinary replacement, and nothing tells anyone to enter it again. The test "a bill only counts as mistyped once it and its copy are both approved" expects today's answer, so it looks deliberate. I count it as a bug because following README.md leads to a wrong balance.

### Gaps for the owner to decide
Each follows README.md or NOTES.md, and each could cost money. I saw them all.
1. **A debit on a pending bill doesn't stop a second payment.** E (500.00) is pending and paid, and R (620.00) cancels it and is approved. The payables ask for 620.00 where 120.00 is due, and a settlement of 620.00 is taken. That's the third question in NOTES.md. The reverse case isn't there: E is approved and unpaid, and pending R has a debit of 620.00. The payables ask for E's 500.00, and that settlement is taken too. Both end 500.00 overpaid. The payables list the pending bill's id, but not that it was paid.
2. **One debit can be recorded on a bill and again on its replacement.** A (420.00) is paid as "debit 1" and approved. The copy that cancels it has `paid` 0.00 in its preview, and takes "debit 1" again. Once it's approved, 840.00 counts as paid. A settlement's reference can be used again on a replacement in the same way.
3. **A canceled bill can be owed again with no warning.** A (500.00) is approved, and a notice cancels it. A copy that cancels A is then entered and approved, and 500.00 is owed. So it is if the notice names only a pending copy that's then rejected, or if it names an entry whose number was mistyped.
4. **A credit on an estimated bill gives way to an unrelated one.** E estimates January at 100.00, with a `credit` of -50.00 for those days. R charges 120.00, with a `credit` of -5.00. The first credit counts as an estimate and is dropped, so 115.00 is owed and not 65.00. A fee entered as `other` goes the same way.
5. **A payment doesn't follow a rebill to another meter, if the cancellation has its own paper.** A (420.00) is paid, a notice cancels it, and R charges 500.00 for the same days on a second meter. R is open at 500.00 and the notice at -420.00, though the `net` is right. Rule 2 promises that the payment moves, whether there's one paper or two.
6. **An estimate doesn't give way to two bills that share its days between them.** With one estimated line for January and February, and an actual bill for each month, all 59 days show as billed twice. The clerk has to enter one of them as canceling the estimate.
7. **A replaced device that nobody entered can pass as a rollover.** On five digits, 60000 and then 300 is taken without a question, as 40,300 used.
8. **More than one turn of a dial makes an honest bill look wrong.** On four digits, 12,000 used between two readings counts as 2,000, and the bill is `too_high`.

## 2027-01-09, of 1890450
A second review of the same code, which looked where the first didn't. I ran the built server on Postgres, and found two more bugs. The bug and the gaps above are still open. Apart from what's listed below, these gave the right answers:
- Two copies of the server on one database, 100 times each: the same bill entered twice, rival approvals, a payment against a rejection, settlements, reversals, one `Idempotency-Key` sent to both, readings that contradict each other, and a reading against a meter's retirement.
- 1,500 payments, retried with their keys while the database's connections kept being cut. Each was saved once. A building that was locked for 35 s gave six payments 503 and saved none, and another building could still be paid.
- An upgrade of 100 random buildings from the build before settlements (762a701), with two new copies starting at once. Their reports, bills, histories and readings didn't change. Nor did they after a `pg_dump` and restore, or with another date style, time zone and default isolation in Postgres.
- Odd serials in a replacement, misspelled fields, odd values of `confirm_rollover`, and checking a bill for 500 meters with 3,600 readings each (1.8 s).

As above, each case has a fresh building, one utility and one meter, and lines are `supply` for whole months of 2026, unless it says otherwise.

### Bug 1: once a mistyped bill is put right, its payment can go to an unrelated bill
There are two meters, and the utility sends a bill for each on February 3, for January.
1. Bill "7" is for meter 1, at 420.00, but is entered as M on meter 2. It's approved and paid.
2. Bill "8" is for meter 2, at 380.00, and is entered as B. Approving it gets `billed_twice`, which shows the slip.
3. The clerk enters C, a copy of "7" that cancels M and is on meter 1. C and then B are approved.

**The right answer:** C has 420.00 carried in from M, and B is the only open bill, at 380.00. Bill "7" was paid in full and "8" wasn't paid at all. C is what replaced M (rule 2), and B only shares days with a line that the utility never sent. The program gives this answer itself if B is entered after C.

**What it did:** M's payment went 380.00 to B and 40.00 to C. The payables ask for 380.00 on bill "7", and don't list "8". A settlement of 380.00 for B gets `too_much`, "only 0.00 is left to pay". One with no `bills` pays C. Nothing is then open, though "7" has been paid 800.00 and "8" nothing. B's preview gives no sign of this. The `net` is right throughout.

Mistyped days do the same. E (February 3) estimates January at 500.00 and is paid, and a notice (February 20) cancels it. February's bill (March 3, 380.00) is approved with January's days, and put right by a copy. R (March 10) then charges 520.00 for January. R should have 20.00 left to pay and February 380.00, as they do without the slip. R has 400.00, and February shows as paid.

NOTES.md's rule for a canceled bill's days gives these answers if a mistyped line counts as a charge, and its exception for mistyped bills only speaks of superseding. I count it as a bug because the clerk is asked to pay a bill that's paid, and isn't shown one that's due. Moving the payment from M to C by hand mended the first case.

### Bug 2: a building with many separately billed meters can't get its report
Each meter has its own monthly bill for ten years, with three lines, and all are approved and paid. There are no estimates or cancellations. I loaded the rows by SQL, and ran `analyze`.

| Meters | Bills | `GET /buildings/:id/report` |
|-|-|-|
| 250 | 30,000 | 2.3 s |
| 500 | 60,000 | 8.2 s |
| 750 | 90,000 | 22 s |
| 1,000 | 120,000 | 504 after 30 s, in each of three tries |

**The right answer:** the report, in a few seconds. Nothing limits a building's meters or bills. That building's payables take 1.5 s, and a report on as many meters and lines takes 1.1 s if they come on 1,200 summary bills.

**What it did:** "the request took too long", even with `through=2016-01-31`, the first month. No other route gives the unbilled days, and bills can't be deleted, so the building stays that way. It takes a very large site, such as a campus or a block of apartments that's kept as one building.

### More gaps for the owner to decide
I saw them all. None goes against what README.md or NOTES.md says of that case, though 9 and 14 sit badly with rule 4.

9. **A slip in `cancels` is never put right.** A (420.00) is for January and pending B (380.00) for February. Rebill M (400.00 for January) is entered as canceling both, where the utility canceled only A. A copy cancels A and M. B is dropped as `canceled` in all six orders of approval, even if it's approved last, so 400.00 is owed and not 780.00. February shows as unbilled, and entering B again mends it.
10. **A credit note that's entered as printed counts twice.** A charges 500.00. A note cancels it, and has a `credit` line of -500.00 to match its printed total. The balance is then -500.00 where it should be 0.00, and a rebill of 520.00 has 20.00 left to pay. The note's checks find nothing, and README.md doesn't say to leave that line out.
11. **A bill that couldn't be checked looks like one that passed.** With one reading, of 1,000 on January 31, a bill for 1,000,000 in January has the verdict `unknown`, and `needs_a_look` is false. That's the case for any overcharge until there's a reading after the bill's last day.
12. **Bills aren't checked together.** One reading on April 1 shows 3,000 used in the quarter. Three monthly bills charge for 3,000 each. All are `within_bounds`, and none needs a look.
13. **A reading that's mistyped too high can add a whole turn.** On five digits, 9000, 81000 (for 18000) and 27000 are all taken without a question. They make 127,000 used and not 27,000, and a bill for 127,000 `matches`. The slip is only caught if the 27000 is entered before it.
14. **One estimated line lets an actual charge be billed again unseen.** A charges an actual 500.00 for January, with an estimated `demand` of 90.00. B charges 700.00 for January, and neither cancels nor corrects it. The report shows no day billed twice, and approving B drops A's actual line as `estimate_replaced`.
15. **Retiring a meter resets what the request leaves out.** A `PUT` with a `last_day`, but no `charges` or `multiplier`, gets 200 and puts both back to their defaults. With a multiplier of 40, a past 4,000 used became 100, and the unbilled `sewer` days left the report. A meter can't be sent back just as `GET` gave it, since `id` is refused.
16. **A copy overtakes a later bill of the same date.** Two corrections of January are dated February 10. The first is mistyped, and the second, of 470.00, supersedes it. A copy that puts the first right, at 450.00, then supersedes the second, so 450.00 is owed.
