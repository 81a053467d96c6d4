# Notes

## Open questions
- **Is a healthy spacecraft a candidate?** The spec only speaks of faults, so only listed rows are. A fault that might trip nothing will then fit an all-quiet sample, and may get its recovery recommended. To prevent that, list `healthy` as a fault with a recovery such as `none`, as the example does.
- **Can two faults happen at once?** We assume not. A sample is explained by one listed fault, or by none. If two together raise the alarms of a third, the third's recovery is recommended. To prevent that, list the combination as a fault of its own.
- **Must the proposal be the cheapest?** The spec doesn't say so, and finding the cheapest can take exponential time. We search for a fixed amount of work, and say whether the search finished.
- **Should reports quote names?** They're printed as they are, so a fault called `leak, slow` reads like two candidates. Quoting would settle that, but would change the reports.

## Rules that must always hold
1. Two faults are told apart only when some monitor definitely trips for one and definitely stays quiet for the other.
2. The pairs that I'm shown are exactly those that a plain comparison finds to look alike and need different recoveries. None is missing, invented or repeated.
3. No recovery is recommended while the remaining candidates disagree about it, or when there are none.
4. The fault that really raised the alarms is never ruled out, so if it's listed, I'm never told to use another recovery than its own.
5. The proposed monitors separate every pair that the priced list can separate, and I'm told about every pair that's left.
6. I'm never asked to buy a monitor that I could do without, and a proposal is only called the cheapest if it is.
7. A mistake in my files is refused with its line. Nothing is guessed.

## Other rules
- Names are compared exactly, once the spaces around them are dropped, so `Reset` and `reset` are different recoveries.
- A name can't be empty, be wholly invisible or hold a control character, and a file can't list the same fault, monitor or sample twice.
- An empty cell is a mistake, and isn't read as `?`. Blank rows are skipped.
- A file with no faults, or with no samples, is refused. A file with no monitors is accepted.
- An offered monitor can't have a fitted one's name. A price may be 0 but not negative, and the list's total must be under about 92 quadrillion.
- A price is refused if it has a third decimal place, even a zero, or an exponent. `1.500` may mean fifteen hundred, and `1.23E+05` may have been rounded.
- Only the first mistake is reported, and then nothing is printed on standard output. A file must be UTF-8, which is checked before anything else in it.
- Pairs and candidates are listed in the order of the faults, with candidates grouped by recovery, and proposed monitors in the order of the priced list.
- A pair that two proposed monitors separate is counted for both.
- The same files always give the same proposal, on any machine and with any number of cores.
