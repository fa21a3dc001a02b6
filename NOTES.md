# Notes

## Open questions about the spec
- **How much could a factory have sewn on a day that it didn't report?** We assume any amount, so a period with such a day is never flagged. A factory could avoid a flag by withholding a report, so the audit also lists, as missing evidence, the periods whose work the reported days don't account for.
- **What is "the most generous allowed efficiency"?** The spec gives no figure. An auditor sets one for each factory, and it applies to the factory's whole history.
- **Which delivery is a shipment's fabric?** A delivery says which order it's for and how many garments it makes. An order's earliest shipments get its earliest fabric, which is the reading kindest to the factory.
- **What if garments leave before enough fabric is recorded?** Their work has no known start, so they're listed as missing evidence and count toward no flag. The order's other garments are judged by the deliveries that are on record.
- **May a factory correct a report?** Yes, and the latest version counts, even if that clears a flag. Auditors see which days were corrected, and every version.

## Rules that must always hold
1. A worker's minute is never spent on two orders.
2. No garment is counted as sewn before its fabric arrived, or after it left.
3. Every flag names a period in which the required minutes exceed the available ones, even at the most generous allowed efficiency. A factory that could have done the work is never flagged.
4. Work that can't be made to fit is always flagged, and no shortfall is counted twice.
5. Days without a staffing report are listed as missing evidence, and never treated as closed.
6. Only a factory can declare its hours, and what it has declared can't be erased.
7. A factory never sees another factory's records, and can't change what it's judged against.
