// How much one factory may have on record, for life.

// The most reports, orders or batches that one factory may have, though a day's first report is
// always taken. It also keeps an audit's totals within an Int, so the proof that `examine` never
// panics fails if it's raised too far.
pub const quota = 50_000

// How many times the brand may change or remove one factory's records.
pub const max_revisions = 50_000
