# Reviews

## 2027-01-07, of 3de7ba1
**No bug was found.**

### What was tried
All of it ran on the built program.
- **Whole reports against an independent model,** on about 2,200 generated designs of up to 1,025 faults or 4,097 monitors. That covered `pairs`, `diagnose` with and without `--next`, and `propose` with and without a budget and weights. The files had quotes, spaces, blank rows, CR LF, byte-order marks, shuffled rows and columns, and faults called `price` or `fault`.
- **"The cheapest" and "the best",** against every subset for 5,000 proposals from up to 16 offers, and against known answers for about 2,200 lists of up to 180 offers. Prices were tied, free or huge.
- **Odd files:** empty, cut short, pasted in twice, given in the wrong order, or with a lone CR, an open quote, NULs or UTF-16. Also links, pipes, a pipe that stalls for 40 s, a file replaced during a run, a report piped back in, and a full disk.
- **Large files:** 300,000 faults, 200,000 monitors, 2 million samples, 8,000 offers and 196 million pairs. Nothing crashed. The slowest took 48 s, for a budget with 5,000 offers and 12 million pairs.

### For the owner to decide
None of these counts as a bug, but each could hurt a user. Rows are separated by `/` here.

1. **A faults file that's cut at the end of a row is taken as whole.** With just the first five lines of example/faults.csv, `pairs` finds 0 pairs and exits with 0. `diagnose` then recommends `switch_off_a` for `orbit_40`, where the whole file says that B could be at fault. `pairs` shows the count of faults, but `diagnose` doesn't. The format has no way to mark its end, and README.md's limits don't mention this.
2. **`--next` gives fewer lines than its ticket asks for.** This is the open question in NOTES.md. With the faults `fault,recovery,m / a,off_a,1 / b,off_b,0 / c,off_b,?` and a sample that lacks `m`, the ticket's words give `read m: off_a if it trips, off_b if it stays quiet`. The program gives no line. That's the safe side, since `c` might trip `m`, but the user isn't told that a quiet reading would settle it.

These limits were settled earlier and are in README.md. They still behave as it says.

3. **An unlisted healthy spacecraft can get a recovery.** With `fault,recovery,hb / a_bad,switch_off_a,?`, an all-quiet sample gets `recommend switch_off_a`, and the exit code is 0.
4. **Two faults at once can get a third's recovery.** With `fault,recovery,m,n / a,off_a,1,0 / b,off_b,0,1 / bus,spare_bus,1,1`, a sample that trips both gets `recommend spare_bus`.
5. **A search that stops early can cost a few percent more,** and the report warns of it. A larger budget can then give a worse choice. For revision 1 of bench/invent.py with wide.csv, `--budget 1665.92` separates every pair for 1629.97, while `--budget 5000`, or none, asks for 1665.93.
6. **A name with a comma reads as two.** The faults `a` and `"leak, slow"` are printed as `could be a, leak, slow`.
