# Reviews

## 2027-01-09, at 318c915
**No bug found.** Tried on the built server:
- 2,816 drawn factories, against a model written for this review that tries every period. Flags, unverified periods, missing fabric, overstated days, corrections, both callers' missing reports and the timetable's total all matched. No inspection changed a factory's own list.
- Routes of each kind with each role, with no key and with another factory's. Borrowed cursors, a revoked key's retry, and odd numbers, dates, ids, names and JSON.
- Reused and racing `idempotency-key`s, and 32 callers correcting one day or one shipment. The versions and the history had no holes.
- A kill during writes, and a restart through a link, lost nothing that was acknowledged. A second server on the same data refused to start, and so did one whose journal was cut, altered or partly removed.
- 50,000 reports of 50 shifts, with 50,000 deliveries and shipments over 27 years. The audit took 1.2 s, and the missing reports 0.7 s.

### For the owner to decide
These follow README.md and NOTES.md, but could hurt someone. Each was seen, and the first eight start from README.md's example, whose shortfall is 1,360.

1. **`urgent` tells a factory how many hours to claim.** Leave 2027-01-05 unreported, and it's urgent. Correct 2027-01-04 to 18 workers for 10 hours, and it still is. At 19 it isn't, and the audit has no flag and no unverified period. The only trace is in `corrected_days`. An inspection stops the extra hours from counting. Should factories that have none see `urgent`?
2. **A factory can be told that a day isn't urgent while a flag rests on it.** After 1, record an inspection on 2027-01-01 of 10 workstations, all for the brand, and 8 hours. The audit has a shortfall of 1,360, and 2027-01-05 is urgent for the auditor alone. The ticket asked for one answer. This is the open question in NOTES.md.
3. **A retry can undo a correction, even with a key of its own.** Send 2027-01-05 unchanged with the key `a`, then 14 workers with `b`, which clears the flag. Retry `a`: it's saved as a correction, and the flag is back. A factory that resends its reports could be flagged on hours that it has corrected. Should an unchanged repeat's key be remembered?
4. **Removing records can clear a flag with no sign in the default audit.** Send neither report, record the inspection in 2, and report 2027-01-06 closed. The brand removes S-1 and D-1. The audit now starts on 2027-01-06, with no flag and no `corrected_orders`. PO-1 shows only with an earlier `from`. Should the default dates take in removed records?
5. **A backdated new record can clear a flag, with nothing listed as corrected.** Fabric for 68 dated 2027-01-03 turns the flag into an unverified period. With both days reported at 10 hours and the inspection in 2, a new one of 10 hours dated 2027-01-02 clears it. Should an audit point out records that came late?
6. **Shipping more can clear a flag.** Add a shipment of 68 on 2027-01-06, with no fabric. The flag becomes an unverified period, and the 68 without fabric are listed against S-1, and not the new shipment. An auditor who reads only `shortfall_minutes` sees 0.
7. **A long shift isn't overstated if it's reported in parts.** On a floor of 10 workstations and 10 hours, 4 workers for 24 hours is overstated. Three shifts of 4 for 8 hours get the same credit and aren't, since nothing says whether they're the same people.
8. **A report with a mistyped year stays for good.** One for 2007-01-06 can't be removed, and adds about 7,300 days to every later audit and list of missing reports that gives no `from`. Should an auditor be able to set one aside?
9. **A factory's key can keep the server busy.** On the largest factory above, 64 requests at once for its missing reports took 21 s and 1.3 GB, and an auditor's audit of it took 16 s. With `STET_MEMORY=1G`, 63 of them got 500 or 503. A small factory's reports and audits were still answered within 0.3 s. Should that route have a rate limit?

## 2027-01-09, at 540c074
**No bug found.** This review looked where the one above didn't. Tried on the built server:
- 1,500 drawn factories, with changed and removed records, look-alike ids, leap days and year ends, against a maximum flow written for this review. The flagged days, their shipments, the shortfall and both callers' urgent days matched, and no shipment was sewn outside its own fabric's dates. Narrower dates changed no finding, and replaying the history gave the deliveries and shipments back.
- The brand's retries across a restart, a new key and a refusal. `HEAD` with each role, encoded and dotted paths, odd queries and Unicode, and other time zones on the server.
- 64 callers racing for the last of the quotas on reports, on deliveries and shipments, and on changes. Each stopped at exactly 50,000. With 25,000 orders whose dates lie one inside another, an audit took under 0.3 s.
- A file that couldn't grow, full memory, and SIGTERM during writes and audits. A restart lost nothing that was acknowledged, and a key could be revoked with memory full.
- Corrections to data from before the history. The release at e599621 refused today's data, and left it usable.

### For the owner to decide
These also follow README.md and NOTES.md, and each was seen. Those about an audit start from README.md's example.

10. **A correction just before an audit's dates clears its flag unseen.** The audit with `from=2027-01-05` has the shortfall of 1,360. The factory corrects 2027-01-04 to 14 workers, and the same audit has no flag and no `corrected_days`. An auditor who reads a month at a time would miss it. Should an audit list the corrected days that its shipments could have used?
11. **An uninspected factory can clear a flag with an impossible first report.** Leave 2027-01-05 unreported until S-1 is on record, then report 100,000 workers for 24 hours. The audit has no flag, no unverified period and nothing corrected or overstated. Unlike 1, it leaves no trace in the audit. Should an audit point out reports that came after the shipment, or that are far above the factory's usual?
12. **Going on under a new id spends a worker's minute twice.** Report the same two days under two ids, with an order of 400 shirts under each. Neither is flagged, though under one id they're 7,360 short. An order whose fabric is under the old id and whose shipment is under the new is only listed as without fabric. README.md advises a new id once a quota is spent, and a factory's key spent its own in 6 s. Should the two ids be audited together, or README.md say how to change over?
13. **An honest factory can be flagged for how it wrote its report.** On a floor of 10 workstations and 16 hours, two crews of 10 take turns for 8 hours. Reported as one shift of 20, both days are overstated and 1,360 short. As two shifts, the audit is clean. The factory gets no warning, since it can't see the inspection. Should auditors be told to ask first?
14. **So can one whose delivery note was lost.** Report 2027-01-03 like the other days, and leave out fabric for 100 that came then. The flag of 1,360 stands, with nothing in `shipped_without_fabric`, and goes once the delivery is recorded. Should a flag say that its orders' deliveries need confirming?
15. **The brand's retry can undo a correction within the day, if its API key has changed.** Send S-1 as 510 with the `idempotency-key` `a`, then as 400 with `b`, which clears the flag. Retry `a` with another brand key, and 510 and the flag are back. README.md says only that the header is remembered for a day. Should it belong to the brand, as a report's belongs to the factory?
16. **A large import can stop the brand's keyed writes for a day.** After 100,000 writes with an `idempotency-key`, all within the quotas, that API key got 429 `too_many` for any factory, with a `retry-after` of 24 hours. Writes without the header still worked. Should README.md give this limit, or should it be raised?
17. **`/healthz` says `ok` while nothing can be saved.** It did so while writes got 507 for a file that couldn't grow, and after the data folder was swapped for a copy. After the swap, one more report was acknowledged, and was only in the folder that had been moved away. Writes then got 503 until a restart. Should the check fail, or README.md say to watch the log?
