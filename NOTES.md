# Notes

## Open questions about the spec
- **Should an audit name an order that the brand corrected just outside its dates?** Rule 20 covers only a factory's corrections. In README.md's example, report 2027-01-06 like the other days, and add a second order of 300 shirts, with fabric on 2027-01-05 and a shipment on 2027-01-06. An audit of 2027-01-06 alone is 3,040 short. If the brand removes PO-1's shipment, that audit has no flag and no `corrected_orders`, since PO-1's dates end the day before. The audit with no dates does name it.

## Rules that must always hold
1. A worker's minute is never spent on two orders.
2. No garment is counted as sewn before its fabric arrived, or after it left.
3. Every flag names a period in which the required minutes exceed the available ones, even at the most generous allowed efficiency. A factory that could have done the work within its reports and its inspections is never flagged.
4. Work that can't be made to fit is always flagged, and no shortfall is counted twice. Garments without fabric have no known start, so they're listed and not fitted.
5. Days without a staffing report are listed as missing evidence, and never treated as closed.
6. Only a factory can declare its hours, and what it has declared can't be erased.
7. A factory never sees another factory's records, and can't change what it's judged against.
8. A factory that could have done the work, had the fabric listed as missing come early enough, is never flagged.
9. Missing fabric excuses only that many garments, and only of its own order.
10. Each shipped garment is counted once, with fabric or without.
11. An `idempotency-key` never saves two versions of one factory's day.
12. A factory stores nothing but its reports.
13. Nothing that an audit rests on changes without a record of what it was and who changed it, and nobody can alter or erase that record.
14. The same current records give the same flags, missing evidence and timetable, whatever their history.
15. No day is credited with more work than its inspected floor could hold, whatever the factory reports or leaves unreported.
16. Sending a missing report can never lower a factory's total shortfall.
17. Only an auditor can see or change an inspection, and nothing in a factory's replies depends on one.
18. The list of missing reports has every unreported day of its dates, and no day that's been reported, even as closed.
19. Asking for that list saves nothing, and changes no audit.
20. If a factory's correction removes or shrinks a flag or an unverified period in an audit, that audit names the corrected day.
21. An audit with no dates shows every flag, every unverified period, all garments without fabric, and every corrected order that ever had a delivery or a shipment.

## Other rules
- An unreported day that no inspection covers may hold any amount of work, so a period with such a day is never flagged. One that's covered may hold anything up to its limit.
- A shift with more workers than the floor has workstations makes its day overstated, even if its hours are 0. One that's longer than the floor's `hours` does so only if it has a worker, and isn't cut short in the day's credit.
- An inspection that's removed leaves its days to the one before it. Removing one that isn't there gets 404, even if its date hasn't begun.
- An auditor sets each factory's most generous allowed efficiency, and it applies to the factory's whole history.
- The latest correction of a report counts, even if it clears a flag.
- A day's lowest report is chosen by the efficiency and the inspections as they stand now, so changing those can change `corrected_days_outside`.
- Repeating a day's latest report saves nothing, and repeating an earlier one is a correction, unless its `idempotency-key` says that it's a retry.
- A report's `idempotency-key` belongs to the factory's day, whichever of the factory's keys sends it. An empty one counts as none, and sending the header twice gets 400.
- The brand's and auditors' `idempotency-key` lasts a day. A later retry puts the old record back, and shows in the history as a change.
- The whole day of a delivery and the whole day of a shipment count as sewing time. No time is set aside for cutting or packing, and any worker can sew any order.
- An order is for one kind of garment at one factory, and its fabric serves no other order.
- Shipment ids are compared as ASCII text, so on one day `S-10` is earlier than `S-9`, and `B` than `a`.
- Dates are the factory's own. A shift that crosses midnight should be reported as a part on each date.
- A date before 2000, or one that hasn't begun in any time zone, is refused, in a record or a query.
- `from` and `to` choose which findings are shown, and never trim or change one. An audit's `shortfall_minutes` adds up the flags that it shows.
- Removed records move no default date, so an audit's `corrected_orders` can have an order that lies outside the `from` and `to` in its reply.
- With no `from`, and a `to` that's before the default start, the dates are that one day.
- Within its dates, a timetable runs from a factory's first report, delivery or shipment through its last. It puts all the waiting work on an unreported day, up to the day's limit if it has one, and leaves out work that doesn't fit.
- Findings aren't stored.
- A correction made before the history was kept is in neither `corrected_orders` nor `efficiency_corrected`.
- A delivery, a shipment or an inspection that's removed and then sent again is a new record the second time.
- The rules hold within one factory id. Nothing refuses a day or an order that's also recorded under another.
- Factories and orders can be corrected, but not removed.
- A key works until it's revoked, even if the admin who issued it has left. An admin's token only manages keys.
- The log has the id of each key that's revoked. It's written just after the save, so a crash can lose the line.
- Nothing is rounded. Hours have up to two decimal places and sewing minutes up to three, and more are refused.
- An id is 1 to 64 ASCII letters, digits, hyphens or underscores, and case matters. A path with a malformed id or date gets 404. A name or a label has up to 200 characters.
- An efficiency is 1% to 300%. A report has up to 50 shifts, of up to 100,000 workers and 24 hours. A garment takes up to 10,000 minutes, and a delivery or a shipment is for 1 to 10,000,000 garments.
- Every change by the brand counts toward its 50,000, even of a garment's name.
