# Notes

## Rules that must always hold
1. Two faults are told apart only when some monitor definitely trips for one and definitely stays quiet for the other.
2. The pairs that I'm shown are exactly those that a plain comparison finds to look alike and need different recoveries. None is missing, invented or repeated.
3. No recovery is recommended while the remaining candidates disagree about it, or when there are none. The fault that really raised the alarms is never ruled out, so if it's listed, I'm never told to use another recovery than its own. A `read` line is held to this too.
4. I'm only asked for a reading that the sample lacks.
5. Without a budget, the proposed monitors separate every pair that the priced list can separate. With or without one, I'm told about every pair that's left, and truly whether more money would separate it.
6. I'm never asked to spend more than my budget, or to buy a monitor that separates nothing more than the others do, even a free one.
7. A proposal is only called the cheapest or the best if it is. The best choice within a budget separates the most weight, counting each pair once, and among those costs the least. I always get that choice, and am told so, in these cases:
   - Without a budget, when every cluster has 12 offers or fewer. A cluster that small gets its cheapest choice even beside larger ones.
   - With a budget, when the list has 12 offers or fewer.
   - With a budget that covers a proposal that's called the cheapest. The same pairs are then separated, for the same total.
8. Even if the search within a budget stops early, no offer that the money left would buy separates another pair, and no affordable offer separates more weight by itself. If the budget covers the proposal that I'd get without one, every separable pair is separated, for no more than that costs.
9. A mistake in my files is refused with its line. Nothing is guessed.
10. Equal prices never turn a wait of seconds into minutes.

## Other rules
- Names are compared exactly, once the spaces around them are dropped, so `Reset` and `reset` are different recoveries.
- A name can't be empty, be wholly invisible or hold a control character, and a file can't list the same fault, monitor or sample twice.
- An empty cell is a mistake, and isn't read as `?`. Blank rows are skipped.
- A file with no faults, or with no samples, is refused. A file with no monitors is accepted.
- An offered monitor can't have a fitted one's name. A price may be 0 but not negative, and the list's total must be under about 92 quadrillion.
- A price is refused if it has a third decimal place, even a zero, or an exponent. `1.500` may mean fifteen hundred, and `1.23E+05` may have been rounded.
- A budget is read just as a price is, so it too must be under about 92 quadrillion. A weight may have leading zeros.
- `--weights` without `--budget` is refused. The options are checked first, and then the faults, the priced list and the weights, in that order.
- Only the first mistake is reported, and then nothing is printed on standard output. A file must be UTF-8, which is checked before anything else in it.
- Pairs and candidates are listed in the order of the faults, with candidates grouped by recovery. Proposed monitors are in the order of the priced list, and `read` lines in the order of the monitors in the faults file.
- A pair that two proposed monitors separate is counted for both. Those counts are of pairs, whatever they weigh.
- The same files always give the same proposal, on any machine and with any number of cores.
