# Notes

## Rules that must always hold
Each holds within one factory id.

1. A worker's minute is never spent on two orders.
2. No garment is counted as sewn before its fabric arrived, or after it left.
3. Every flag names a period in which the required minutes exceed the available ones, even at the most generous allowed efficiency. So a factory is never flagged if it could have done the work within its reports and its inspections, had any fabric that's listed as missing come early enough.
4. Work that can't be made to fit is always flagged, and no shortfall is counted twice.
5. Each shipped garment is counted once: it's fitted if it has fabric, and only listed if it has none. Missing fabric excuses only that many garments, and only of its own order.
6. A day without a staffing report is never treated as closed. An audit and a list of missing reports have every such day of their dates, and no day that's been reported, even as closed.
7. No day is credited with more work than its inspected floor could hold, whatever the factory reports or leaves unreported.
8. Sending a missing report can never lower a factory's total shortfall.
9. The same current records give the same flags, missing evidence and timetable, whatever their history. Asking for any of them saves nothing.
10. If a factory's correction removes or shrinks a flag or an unverified period in an audit, that audit names the corrected day.
11. An audit with no dates shows every flag, every unverified period, all garments without fabric, and every corrected order that ever had a delivery or a shipment.
12. Only a factory can declare its hours. It stores nothing but its reports, so it can't change what it's judged against.
13. A factory never sees another factory's records. Only an auditor can see or change an inspection, and nothing in a factory's replies depends on one.
14. Nothing that an audit rests on changes without a record of what it was and who changed it. Nobody can alter or erase that record, or a report.
15. An `idempotency-key` never saves two versions of one factory's day.

## Other rules
- A shift with more workers than the floor has workstations makes its day overstated even if its hours are 0. One that's longer than the floor's `hours` isn't cut short in the day's credit.
- Removing an inspection that isn't there gets 404, even if its date hasn't begun.
- A day's lowest report is chosen by the efficiency and the inspections as they stand now, so changing those can change `corrected_days_outside`.
- Repeating an earlier version of a day's report is a correction, unless its `idempotency-key` says that it's a retry.
- On a report, an empty `idempotency-key` counts as none, and sending the header twice gets 400.
- The whole day of a delivery and the whole day of a shipment count as sewing time. No time is set aside for cutting or packing, and any worker can sew any order.
- An order is for one kind of garment at one factory, and its fabric serves no other order.
- Shipment ids are compared as ASCII text, so on one day `S-10` is earlier than `S-9`, and `B` than `a`.
- Within its dates, a timetable runs from a factory's first report, delivery or shipment through its last. It puts all the waiting work on an unreported day, up to the day's limit if it has one, and leaves out work that doesn't fit.
- A correction made before the history was kept is in neither `corrected_orders` nor `efficiency_corrected`.
- A delivery, a shipment or an inspection that's removed and then sent again is a new record the second time.
- The log has the id of each key that's revoked. It's written just after the save, so a crash can lose the line.
