# Reviews

## 2027-01-07, of fb24ecd
**One bug was found, of speed.** No answer was wrong. This review looked where the one below didn't.

### Bug: `propose` takes minutes when each unit has its own monitor, at one price
Say that 3,000 units share one alarm, each needs its own reset, and a monitor for any one of them costs 10. This writes the files:

    n = 3000
    def write(path, rows): open(path, "w").writelines(",".join(row) + "\n" for row in rows)
    write("faults.csv", [["fault", "recovery", "alarm"]] + [[f"f{i}", f"reset_{i}", "1"] for i in range(n)])
    write("offers.csv", [["fault"] + [f"x{j}" for j in range(n)], ["price"] + ["10"] * n]
          + [[f"f{i}"] + ["01"[i == j] for j in range(n)] for i in range(n)])

**The right answer** is all the monitors but one, or any one of them with `--budget 10`, within seconds. There are 4.5 million pairs. With the prices 10, 11, 12 and so on, the same files take 2.3 s, and a plain Python script on one core makes the very same choice as the program in 17 s. README.md says that the searches have a fixed limit on their work, and that time grows with the pairs, giving 2.5 s for 22 million.

**The program** gave those answers, but took this long, as a release build on four cores, and printed nothing meanwhile:

| Input | `propose` | `propose --budget 10` |
|-|-|-|
| `n = 1000` | 7 s | not timed |
| `n = 2000` | 84 s | 84 s |
| `n = 3000` | 248 s | 287 s |

It happens with 20,000 faults too. Spread them, in no order, over 1,000 units of 20, with a recovery and an offer at 10 for each unit, and a fitted alarm for each 100 units. Each fault trips just its own alarm and its own offer. That's 19.8 million pairs, and took 141 s, or 12 s with the faults listed by unit.

### What was tried
All of it ran on release builds.
- **Lists with a structure,** rather than random ones: a monitor for each unit, twin and opposite offers, thresholds, repeated subsystems, and lists that need up to 2,200 monitors.
- **AVX-512 against a `--no-avx512` build,** with `STET_CORES` from 1 to 64, for all three commands, on 817 designs of up to 3,000 faults, many with most pairs alike. The reports were the same. The counts, weights, totals and budget rules matched an independent model, and so did "the cheapest" and "the best" for up to 14 offers and 1,100 faults.
- **A file against the same bytes through a pipe,** for 17,000 damaged files, with odd Unicode, quotes and line ends. In 2,000 of them the damage was where the file is cut into pieces. Reports and refusals were the same.
- **The command line and the output:** 20 spellings of a budget, repeated and misplaced options, odd file names, a closed or non-blocking output, one pipe given for two files, and a memory limit of 16 MB.

### For the owner to decide
These add to items 1 and 5 of the review below, whose questions are still open.

1. **A faults file that's still being exported can be taken as whole.** While a script kept rewriting 20,000 faults a row at a time, 17 of 200 runs of `pairs` reported on something other than a whole file, such as `2,745 faults`, with no warning. The rest were right or refused.
2. **A search that stops early can cost 14% or more extra,** and not just a few percent, though the report does warn. Take four faults that look alike and need different recoveries, and ten offers priced `70,60,60,70,90,20,10,90,50,100`, with the cells `1110000011`, `1000110010`, `0001001000` and `0010001010`. Alone they get the cheapest choice, for 70. Thirty such subsystems, each with its own alarm and offers, get a choice for 2400, where 2100 would do. Of 500 such designs, 5 were over 10% too dear, and the worst 16%.

## 2027-01-07, of 3de7ba1
**No bug was found.**

### What was tried
All of it ran on the built program.
- **Whole reports against an independent model,** on about 2,200 generated designs of up to 1,025 faults or 4,097 monitors. That covered `pairs`, `diagnose` with and without `--next`, and `propose` with and without a budget and weights. The files had quotes, spaces, blank rows, CR LF, byte-order marks, shuffled rows and columns, and faults called `price` or `fault`.
- **"The cheapest" and "the best",** against every subset for 5,000 proposals from up to 16 offers, and against known answers for about 2,200 lists of up to 180 offers. Prices were tied, free or huge.
- **Odd files:** empty, cut short, pasted in twice, given in the wrong order, or with a lone CR, an open quote, NULs or UTF-16. Also links, pipes, a pipe that stalls for 40 s, a file replaced during a run, a report piped back in, and a full disk.
- **Large files:** 300,000 faults, 200,000 monitors, 2 million samples, 8,000 offers and 196 million pairs. Nothing crashed. The slowest took 48 s, for a budget with 5,000 offers and 12 million pairs.

### For the owner to decide
None of these counts as a bug, but each could hurt a user. Rows are separated by `/` here.

1. **A faults file that's cut at the end of a row is taken as whole.** With just the first five lines of example/faults.csv, `pairs` finds 0 pairs and exits with 0. `diagnose` then recommends `switch_off_a` for `orbit_40`, where the whole file says that B could be at fault. `pairs` shows the count of faults, but `diagnose` doesn't. The format has no way to mark its end, and README.md's limits don't mention this.
2. **`--next` gives fewer lines than its ticket asks for.** This is the open question in NOTES.md. With the faults `fault,recovery,m / a,off_a,1 / b,off_b,0 / c,off_b,?` and a sample that lacks `m`, the ticket's words give `read m: off_a if it trips, off_b if it stays quiet`. The program gives no line. That's the safe side, since `c` might trip `m`, but the user isn't told that a quiet reading would settle it.

These limits were settled earlier and are in README.md. They still behave as it says.

3. **An unlisted healthy spacecraft can get a recovery.** With `fault,recovery,hb / a_bad,switch_off_a,?`, an all-quiet sample gets `recommend switch_off_a`, and the exit code is 0.
4. **Two faults at once can get a third's recovery.** With `fault,recovery,m,n / a,off_a,1,0 / b,off_b,0,1 / bus,spare_bus,1,1`, a sample that trips both gets `recommend spare_bus`.
5. **A search that stops early can cost a few percent more,** and the report warns of it. A larger budget can then give a worse choice. For revision 1 of bench/invent.py with wide.csv, `--budget 1665.92` separates every pair for 1629.97, while `--budget 5000`, or none, asks for 1665.93.
6. **A name with a comma reads as two.** The faults `a` and `"leak, slow"` are printed as `could be a, leak, slow`.
