# lookalike

Redundant flight computers only help if the right one gets switched off. `lookalike` finds a spacecraft's faults that could raise the same alarms yet need different recoveries, picks extra monitors to separate them, and diagnoses samples of alarms.

## Try it
Build it with `stet release -o out/lookalike`.

    $ out/lookalike pairs example/faults.csv
    a_bad_memory (switch_off_a) could look like b_bad_memory (switch_off_b)
    a_babbling (switch_off_a) could look like bus_open (use_spare_bus)
    a_power_short (switch_off_a) could look like battery_weak (shed_load)
    9 faults, 5 monitors, 3 look-alike pairs

    $ out/lookalike propose example/faults.csv example/offers.csv
    add a_memory_check for 40.00, which separates 1 pair
    add bus_traffic for 25.50, which separates 1 pair
    2 monitors for 65.50 in all, the cheapest choice
    3 look-alike pairs before, 1 after, which nothing on the list separates
    a_power_short (switch_off_a) could look like battery_weak (shed_load)

    $ out/lookalike diagnose example/faults.csv example/alarms.csv
    launch: recommend none
      could be healthy (none)
    orbit_12: recommend switch_off_a
      could be a_halted, a_bad_memory (switch_off_a)
    orbit_40: no recommendation, since the candidates disagree
      could be a_bad_memory (switch_off_a)
      could be b_bad_memory (switch_off_b)
    eclipse: recommend switch_off_b
      could be b_halted, b_bad_memory (switch_off_b)
    flare: no recommendation, since no listed fault fits

With `--summary`, `pairs` and `propose` count the pairs without listing them. The exit code is 0 if all is clear, 1 if look-alike pairs remain or a sample gets no recommendation, and 2 for an error. As with any Stet program, it's 101 for a bug, 102 if memory runs out and 141 if a pipe's reader closes it.

## What to read next
With `--next`, `diagnose` says which missing reading would settle a sample whose candidates disagree, and which recovery to use once you have it.

    $ out/lookalike diagnose --next example/faults.csv example/dropouts.csv
    orbit_7: no recommendation, since the candidates disagree
      could be healthy (none)
      could be a_halted (switch_off_a)
      read a_heartbeat: switch_off_a if it trips, none if it stays quiet
    orbit_8: no recommendation, since the candidates disagree
      could be a_halted, a_bad_memory (switch_off_a)
      could be b_bad_memory (switch_off_b)

A monitor gets a line if the candidates that trip it all need one recovery, those that keep it quiet all need another, and no candidate might do either. That's why `orbit_8` gets none. `a_bad_memory` may leave `a_heartbeat` quiet too, so a quiet reading wouldn't show that B is at fault.

The lines are in the order of the monitors in the faults file. Any one of them is enough, and combinations of readings aren't looked for. All the other lines and the exit code are the same as without the option.

## The cheapest choice
Two offers are in the same *cluster* if some look-alike pair is separated by both, or if a chain of such offers links them. Separate subsystems make separate clusters, so there's no need to split your files. Without a budget:
- Each cluster of 12 offers or fewer gets its cheapest choice, however many clusters there are and however large the others are. If every cluster is that small, the proposal is called the cheapest choice.
- The search of a larger cluster may stop early, and the report then says that a cheaper choice may exist.

## Within a budget
`propose` normally separates every pair that the priced list can, whatever that costs. `--budget AMOUNT` is the most to spend, written as a price is, and `--weights WEIGHTS` says which faults matter most. It needs a budget.

    $ out/lookalike propose --budget 50 --weights example/weights.csv example/faults.csv example/offers.csv
    add a_memory_check for 40.00, which separates 1 pair
    1 monitor for 40.00 in all, the best choice within 50.00
    3 look-alike pairs before, 2 after: 1 that more money would separate, 1 that nothing on the list separates
    weight 1,701 before, 701 after
    a_babbling (switch_off_a) could look like bus_open (use_spare_bus), which bus_traffic would separate for 25.50
    a_power_short (switch_off_a) could look like battery_weak (shed_load)

A pair weighs as much as the heavier of its two faults. The best choice separates the most weight, counting each pair once, and among those costs the least. No chosen monitor is spare, even a free one. A pair that's left names the cheapest offer that would separate it, if there is one.

If the proposal without a budget is called the cheapest and the budget covers it, you get the same pairs separated for the same total, and that's called the best choice. Otherwise, with more than 12 offers the search may stop early, and the report then says that a better choice may exist. Even so:
- No offer that the money left would buy separates another pair.
- No affordable offer separates more weight by itself.
- If the budget covers the proposal that you'd get without one, every separable pair is separated, for no more than that costs.

## The files
All are CSV in UTF-8. The first three have a column for each monitor. A cell is `1` if the monitor trips, `0` if it stays quiet, and `?` if it might do either.

| File | Header | Rows |
|-|-|-|
| [Faults](example/faults.csv) | `fault,recovery,` and the fitted monitors | One for each fault. List a healthy spacecraft too, to find the faults that could go unnoticed. |
| [Offers](example/offers.csv) | `fault,` and the monitors that could be added | First `price`, with up to two decimal places, and then one for each fault, in any order. |
| [Alarms](example/alarms.csv) | `sample,` and the fitted monitors, in any order | One for each sample. `?` is a missing reading. |
| [Weights](example/weights.csv) | Exactly `fault,weight` | One or more faults, in any order, each with a weight in digits from 1 to 1000000. A fault with no row weighs 1. |

## Limits
- **A file is taken as it stands.** Nothing marks its end, so one that was cut short, or is still being exported, can pass for whole with no warning. With only the first five lines of the example's faults, `pairs` finds no pairs, and `diagnose` recommends `switch_off_a` for `orbit_40`, though B could be at fault. Samples and weights can go missing in the same way. To guard against it:
  - Export to a temporary name, and rename the file only once the export has succeeded. A pipe also looks finished if its writer fails.
  - Before you rely on a report, run `pairs --summary`, and check its count of faults against your own list. `diagnose` prints no such count.
  - After copying a file, compare its checksum with the original's.
- **A healthy spacecraft is a candidate only if it's listed.** Otherwise a fault that might trip nothing fits an all-quiet sample, and may get its recovery recommended. List `healthy` with a recovery such as `none`, as the example does.
- **Faults happen one at a time.** If two together raise the alarms of a third, the third's recovery is recommended. To prevent that, list the combination as a fault of its own.
- **The search for the cheapest proposal has a fixed limit on its work.** For a cluster of more than 12 offers it may stop early, and the report then says that a cheaper choice may exist. Such clusters share the limit, so one may get a cheaper choice by itself than among many. The search within a budget has a limit too, and doesn't go cluster by cluster.
- **Names aren't quoted in reports,** so a fault called `leak, slow` reads like two candidates.

## How far to trust it
The proofs are about the code that the commands run, but not about reading the files or printing the reports. They cover runs that finish, and don't rule out a crash.

**Proved,** for any faults, samples and offers:
- Two faults are distinguishable just when a monitor definitely trips for one and definitely stays quiet for the other. Such faults can never raise the same alarms, and any other two can (src/faults.stet).
- The SIMD comparison, for both `pairs` and `propose`, finds just the pairs that aren't distinguishable and need different recoveries. None is missing, invented or repeated, and they're in the order of the faults (src/compare.stet).
- A sample's candidates are just the listed faults that no reading contradicts, each once. A recovery is recommended just when there are candidates and all of them need it (src/samples.stet).
- `--next` asks for just the monitors that [would settle a sample](#what-to-read-next), in order, with the recovery for each reading. It never asks for a reading that the sample has (src/requests.stet).
- The real fault stays a candidate, whichever readings are missing. No recovery but its own is recommended, or given by `--next` for the true reading. This assumes that there's just one fault, that it's listed with the right signature, and that no reading is wrong (src/samples.stet, src/requests.stet).
- Storing the faults and samples compactly changes none of their names, signatures, readings or recoveries, and never mixes up two recoveries (src/design.stet, src/load.stet, src/samples.stet, src/recoveries.stet).
- A proposal names no monitor twice, and its total is the sum of their prices (src/propose.stet).
- The pairs that a proposal leaves are just those that none of its monitors separates, each once. One is counted as inseparable just when nothing on the list separates it (src/propose.stet, src/budget.stet).
- With a budget, the offer that's named for a pair that's left is the cheapest that separates it, and the first on the list in a tie. One is named whenever there is one (src/offers.stet).

**Checked on every run.** If one of these fails, which would be a bug, the program stops and prints no report.
- Without a budget, a proposal separates every pair that the priced list can.
- With a budget, it costs no more than that, and no offer that the money left would buy separates another pair.
- Each proposed monitor separates a pair that none of the others does.
- Each fault has a name, a recovery and just one response for each monitor.

The check of a proposal doesn't rely on the search that made it, and is proved never to pass one that breaks those rules (src/audit.stet, src/propose.stet).

**Only tested:**
- A proposal that's called the cheapest costs no more than any other choice that does as well. That's tried against every subset of up to 10 offers, and against an exact answer for up to 140 offers when there are few pairs. test/cheapest.py tries up to 22 offers with many pairs, on real threads.
- Each cluster of 12 offers or fewer gets its cheapest choice, and so does a larger one if the proposal is called the cheapest. That's tried on generated subsystems against an exact answer, however little work the search is allowed. test/clusters.py tries 300 clusters, small clusters beside large ones, and that a budget which covers the cheapest proposal gets the same one.
- A choice that's called the best within a budget is the best, and with 12 offers or fewer it always is. That's tried against a search of every affordable subset, for up to 14 offers, or up to 70 when the budget buys only a few. test/budget.py tries up to 16 offers with many pairs, on real threads.
- A search within a budget that stops early does as well as any one affordable offer, and as the proposal without a budget if the money covers that. test/budget.py tries 20,000 faults, and checks the time and that the choice doesn't depend on the cores.
- The searches always make a choice that passes the check. Without a budget, it's the one that the plain search in src/plain_proposal.tests makes, wherever the work runs out and however the cores take turns. test/review.py tries real threads, with 20,000 faults.
- Reading the files and refusing their mistakes. That includes cutting a file into pieces and joining them in order, keeping each monitor's name with its column, matching a sample's columns to monitors and the rows of offers and weights to faults, and that the SIMD reader agrees with the careful one.
- Printing the reports, with their counts, weights, totals and exit codes. That includes that `pairs` prints every block of 512 faults, and `diagnose` every sample. src/main.tests compares each command's whole output with a plain model's, on generated files.
- That `--next` prints its `read` lines under the right samples, with the right monitors' names, and changes no other line or the exit code. src/main.tests compares runs with and without it, and test/next.py does so with 20,000 faults, and checks the time.
- That unusual lines, and monitors that turn out to be spare, add little time (test/growth.py). So do equal prices, and faults in no order (test/prices.py, test/units.py).

## Speed
These times are for one revision of a large design, on four cores with AVX-512 and with the files in the system's cache. It has 20,000 faults, 600 monitors (25 MB) and some 52,000 look-alike pairs. With only AVX2, `propose` without a budget takes about a fifth longer.

| Command | Time | Memory |
|-|-|-|
| `pairs`, with the pairs listed | 7 ms | 10 MB |
| `propose`, with 300 offers that each watch one subsystem | about 14 ms | 12 MB |
| `propose`, with 300 offers that overlap widely | about 13 ms | 11 MB |
| `propose --budget`, with either list, with or without weights | up to 0.3 s, or 0.7 s with only AVX2 | 15 MB |
| `diagnose`, with 5,000 samples | 7 ms | 9 MB |
| `diagnose --next`, with 5,000 samples that each miss a quarter of their readings | 30 ms | 16 MB |

To time it yourself, run `bench/invent.py /tmp/review` and then `bench/review.py /tmp/review 20 out/lookalike`. That prints totals for five revisions. test/next.py times `--next`.

- **Reading** is done in pieces on all cores, 64 cells at a time (src/scan.stet). A row is slower if it has quotes, spaces around a cell or a name that isn't ASCII. A pipe, or a file with a mistake or a cell that runs over two lines, is read whole on one core, which takes about 0.2 s for 25 MB.
- **Comparing** applies one monitor to 512 faults with each vector instruction (src/compare.stet).
- **The first choice** keeps taking the best bargain, and handles each pair once, whatever the prices (src/greedy.stet).
- **The search** for a cheaper proposal has a fixed limit on its work (src/cheapest.stet). It usually finishes for a few dozen offers. When it doesn't, its choice is improved cluster by cluster, by trying every subset of a small cluster, and with as much work again for the large ones (src/clusters.stet).
- **Within a budget,** every subset of up to 12 offers is tried (src/subsets.stet). A longer list gets a search with its own limit on work, which usually finishes for 20 offers, or if the budget buys only a few (src/knapsack.stet).

Time grows with the number of look-alike pairs, and so does the memory of `propose`. These times are from a machine about half as fast. With 22 million pairs and 200 offers, `propose` took 2 s and 440 MB, or 4.5 s and 770 MB with a budget and weights. With a monitor for each unit, at any prices, 2,000 units took under a second. 20,000 faults in 1,000 units, in no order, took 3 to 4 s, or 5 to 6 s with a budget.

`diagnose` keeps four bytes for each candidate of each sample, so it takes about 400 MB if all 20,000 faults fit all 5,000 samples. That report is nearly 800 MB and takes 1.5 s, or 2 s with `--next`.
