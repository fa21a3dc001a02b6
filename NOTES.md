# Notes

## Open questions about the spec
- **Should auditors see when the brand changes its records?** Today the brand can clear a flag by lowering an order's sewing minutes, or by moving or removing a shipment, and the audit shows no sign of it. The same goes for an auditor raising an efficiency. We could keep every version and point out the changes, as we do for staffing.
- **Should a report say which key sent it?** An admin can issue a key for any factory and declare its hours, and that looks just like the factory's own report. A key also outlives the admin who issued it. We could show the key beside each version, and who issued each key.
- **What should happen when a factory's quota is spent?** The quotas are for life. With 50,000 report versions, a factory can report new days but never correct one. With 50,000 deliveries and shipments, which is about seven years at 20 a day, the brand has to remove old ones to add more. We could let an auditor archive old years.

## Rules that must always hold
1. A worker's minute is never spent on two orders.
2. No garment is counted as sewn before its fabric arrived, or after it left.
3. Every flag names a period in which the required minutes exceed the available ones, even at the most generous allowed efficiency. A factory that could have done the work is never flagged.
4. Work that can't be made to fit is always flagged, and no shortfall is counted twice. Garments without fabric have no known start, so they're listed and not fitted.
5. Days without a staffing report are listed as missing evidence, and never treated as closed.
6. Only a factory can declare its hours, and what it has declared can't be erased.
7. A factory never sees another factory's records, and can't change what it's judged against.
8. A factory that could have done the work, had the fabric listed as missing come early enough, is never flagged.
9. Missing fabric excuses only that many garments, and only of its own order.
10. Each shipped garment is counted once, with fabric or without.
11. A report whose `idempotency-key` has saved a version of that day never saves another.
12. A factory stores nothing but its reports.

## Other rules
- An unreported day may hold any amount of work, so a period with such a day is never flagged.
- An auditor sets each factory's most generous allowed efficiency, and it applies to the factory's whole history.
- The latest correction of a report counts, even if it clears a flag.
- Repeating a day's latest report saves nothing, and repeating an earlier one is a correction, unless its `idempotency-key` says that it's a retry.
- A report's `idempotency-key` belongs to the factory's day, whichever of the factory's keys sends it. An empty one counts as none, and sending the header twice gets 400.
- The whole day of a delivery and the whole day of a shipment count as sewing time. No time is set aside for cutting or packing, and any worker can sew any order.
- An order is for one kind of garment at one factory, and its fabric serves no other order.
- Shipment ids are compared as ASCII text, so on one day `S-10` is earlier than `S-9`, and `B` than `a`.
- Dates are the factory's own. A shift that crosses midnight should be reported as a part on each date.
- A date before 2000, or one that hasn't begun in any time zone, is refused, in a record or a query.
- `from` and `to` choose which findings are shown, and never trim or change one. An audit's `shortfall_minutes` adds up the flags that it shows.
- A timetable runs from a factory's first record through its last. It puts all the waiting work on an unreported day, and leaves out work that doesn't fit.
- Findings aren't stored. Nor are earlier versions of the brand's records or of a factory's efficiency.
- Factories and orders can be corrected, but not removed.
- A key works until it's revoked, even if the admin who issued it has left. An admin's token only manages keys.
- The log has the id of each key that's revoked. It's written just after the save, so a crash can lose the line.
- Nothing is rounded. Hours have up to two decimal places and sewing minutes up to three, and more are refused.
- An id is 1 to 64 ASCII letters, digits, hyphens or underscores, and case matters. A path with a malformed id or date gets 404. A name or a label has up to 200 characters.
- An efficiency is 1% to 300%. A report has up to 50 shifts, of up to 100,000 workers and 24 hours. A garment takes up to 10,000 minutes, and a delivery or a shipment is for 1 to 10,000,000 garments.
- A factory may have 50,000 report versions, 50,000 orders, and 50,000 deliveries and shipments together. One more gets 409, but a day's first report is always taken.
