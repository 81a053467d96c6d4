# lookalike

`lookalike` is a command for engineers who design a spacecraft's fault protection. You list the faults that could happen, the recovery that each needs and the alarms that each would raise, and it finds the faults that could be mistaken for one another. It can also pick extra monitors to tell them apart, and diagnose samples of alarms.

Two faults can be told apart only if some monitor definitely trips for one and definitely stays quiet for the other. If there is no such monitor and they need different recoveries, they are a **look-alike pair**, and the spacecraft could use the wrong recovery. A new monitor that tells them apart **separates** the pair.

## Find the look-alike pairs
Write a CSV file in UTF-8, with a row for each fault and a column for each fitted monitor. A cell is `1` if the monitor trips, `0` if it stays quiet, and `?` if it might do either. List a healthy spacecraft too, to find the faults that could go unnoticed. [example/faults.csv](example/faults.csv) begins like this:

    fault,recovery,a_heartbeat,b_heartbeat,outputs_differ,bus_timeout,low_voltage
    healthy,none,0,0,0,0,0
    a_halted,switch_off_a,1,0,?,0,0

Build the program with `stet release -o out/lookalike`, and run it on that file.

    $ out/lookalike pairs example/faults.csv
    a_bad_memory (switch_off_a) could look like b_bad_memory (switch_off_b)
    a_babbling (switch_off_a) could look like bus_open (use_spare_bus)
    a_power_short (switch_off_a) could look like battery_weak (shed_load)
    9 faults, 5 monitors, 3 look-alike pairs

With `--summary`, `pairs` and `propose` count the pairs without listing them. The exit code is 0 if all is clear, 1 if look-alike pairs remain or a sample gets no recommendation, and 2 for an error. It is 101 for a bug, 102 if memory runs out and 141 if a pipe's reader closes it.

## Pick extra monitors
Write a priced list like [example/offers.csv](example/offers.csv). Its header is `fault` and then the **offers**, which are the monitors that you could add. The next row is `price`, with up to two decimal places, and then each fault has a row, in any order. `propose` looks for the cheapest way to separate every pair that the list can.

    $ out/lookalike propose example/faults.csv example/offers.csv
    add a_memory_check for 40.00, which separates 1 pair
    add bus_traffic for 25.50, which separates 1 pair
    2 monitors for 65.50 in all, the cheapest choice
    3 look-alike pairs before, 1 after, which nothing on the list separates
    a_power_short (switch_off_a) could look like battery_weak (shed_load)

Offers are in one **cluster** if they separate the same pair, or if a chain of such offers links them. A cluster of 12 offers or fewer always gets its cheapest choice. Separate subsystems make separate clusters, so you needn't split your files.

To spend no more than a certain amount, add an option such as `--budget 50`. The best choice then separates the most weight, and among those costs the least. Each pair that is left names the cheapest offer that would separate it, if there is one.

A pair weighs as much as its heavier fault, and a fault weighs 1 unless you also give `--weights` a file like [example/weights.csv](example/weights.csv). Its header is exactly `fault,weight`, and it lists one or more faults in any order, each with a weight in digits from 1 to 1000000.

## Diagnose alarms
Write a file like [example/alarms.csv](example/alarms.csv), with a row for each sample. Its header is `sample` and then the fitted monitors, in any order, and `?` is a missing reading. `diagnose` lists each sample's **candidates**, which are the faults that no reading contradicts, and recommends a recovery only if they all need it.

    $ out/lookalike diagnose --next example/faults.csv example/dropouts.csv
    orbit_7: no recommendation, since the candidates disagree
      could be healthy (none)
      could be a_halted (switch_off_a)
      read a_heartbeat: switch_off_a if it trips, none if it stays quiet
    orbit_8: no recommendation, since the candidates disagree
      could be a_halted, a_bad_memory (switch_off_a)
      could be b_bad_memory (switch_off_b)

The option `--next` only adds the `read` lines, each of which names a missing reading that would settle the sample by itself. A monitor gets one just when the candidates that trip it all need one recovery, those that keep it quiet all need another, and no candidate might do either.

## Limits
- **A file is taken as it stands.** Nothing marks its end, so one that was cut short, or is still being exported, can pass for whole. With only the first five lines of the example's faults, `pairs` finds no pairs, and `diagnose` recommends `switch_off_a` for `orbit_40`, though B could be at fault. Samples and weights can go missing in the same way. To guard against it:
  - Export to a temporary name, and rename the file only once the export has succeeded. A pipe also looks finished if its writer fails.
  - Check the count of faults from `pairs --summary` against your own list. `diagnose` prints no such count.
  - After copying a file, compare its checksum with the original's.
- **A healthy spacecraft is a candidate only if it is listed,** with a recovery such as `none`. Otherwise a fault that might trip nothing fits an all-quiet sample, and may get its recovery recommended.
- **Faults happen one at a time.** If two together raise the alarms of a third, the third's recovery is recommended. To prevent that, list the combination as a fault of its own.
- **The searches have a fixed limit on their work,** and the report says if a cheaper or better choice may exist. Clusters of more than 12 offers share the limit, so one may get a cheaper choice by itself than among many. The search within a budget doesn't go cluster by cluster, and may stop early if the list has more than 12 offers. A larger budget can then give a dearer choice.
- **`--next` doesn't look for combinations of readings.**
- **Names aren't quoted in reports,** so a fault called `leak, slow` reads like two candidates.

## What is proved, and what is only tested
The proofs are about the code that the commands run, but not about reading the files or printing the reports. They cover runs that finish, and don't rule out a crash.

**These are proved** for any faults, samples and offers:
- Faults that count as told apart can never raise the same alarms, and any other two can (src/faults.stet).
- The comparison finds just the look-alike pairs, each once and in order (src/compare.stet).
- A sample's candidates are just the listed faults that no reading contradicts, each once. A recovery is recommended just when there are candidates and all of them need it (src/samples.stet).
- `--next` asks for just the missing readings that would settle a sample, with the recovery for each result (src/requests.stet).
- The real fault stays a candidate, and no recovery but its own is recommended, or given by `--next` for the true reading. This assumes that there is just one fault, that it is listed correctly, and that no reading is wrong (src/samples.stet, src/requests.stet).
- Storing the faults and samples compactly changes none of their names, cells or recoveries (src/design.stet, src/load.stet, src/samples.stet, src/recoveries.stet).
- A proposal names no monitor twice, and its total is the sum of their prices. It leaves just the pairs that none of its monitors separates, and counts one as inseparable just when nothing on the list separates it (src/proposal.stet, src/propose.stet, src/budget.stet).
- The offer that is named for a pair that is left is the cheapest that separates it, and the first on the list in a tie (src/offers.stet).

**These are checked on every run.** If one fails, which would be a bug, the program stops and prints no report. The check of a proposal doesn't rely on the search, and is proved never to pass a proposal that breaks these rules (src/audit.stet, src/proposal.stet).
- Without a budget, a proposal separates every pair that the priced list can.
- With a budget, it costs no more than that, and no offer that the money left would buy separates another pair.
- Each proposed monitor separates a pair that none of the others does.
- Each fault has a name, a recovery and just one cell for each monitor.

**These are only tested,** mostly against slow, plain models on generated designs:
- A proposal that is called the cheapest or the best really is, and so is the choice for each cluster of 12 offers or fewer.
- A search within a budget that stops early does as well as any one affordable offer, and as the proposal without a budget if the money covers that.
- The searches always make a choice that passes the check, and it doesn't depend on the number of cores.
- The files are read correctly, with their rows and columns matched by name, and their mistakes are refused.
- The reports are printed in full, with the right names, counts, weights, totals and exit codes.
- Unusual lines, spare monitors, equal prices and faults in no order add little time.

`stet prove --thorough` runs the proofs, and `stet test --thorough --scripts` runs the tests. [NOTES.md](NOTES.md) lists the rules that the program must keep.

## Speed
Each time is a median, measured with a release build on one machine, which has four Xeon cores with AVX-512. The files were in the system's cache. They are the first revision that `bench/invent.py FOLDER` writes, with 20,000 faults, 600 monitors (25 MB), some 52,000 look-alike pairs, 300 offers and 5,000 samples.

| Command | Time | Memory |
|-|-|-|
| `pairs faults.csv` | 8 ms | 10 MB |
| `propose faults.csv local.csv` | 15 ms | 12 MB |
| `propose faults.csv wide.csv` | 15 ms | 11 MB |
| `propose --budget 500 faults.csv wide.csv` | 104 ms | 13 MB |
| `diagnose faults.csv alarms.csv` | 7 ms | 9 MB |
| `diagnose --next faults.csv alarms.csv` | 12 ms | 15 MB |

A pipe, or a file with a mistake or a cell that runs over two lines, is read on one core. Through a pipe, `pairs` took 0.14 s.

Time grows with the number of look-alike pairs, and so does the memory of `propose`. With 20 million pairs and 1,000 offers, it took 2.3 s and 440 MB, or 3.8 s with a budget. `diagnose` keeps four bytes for each candidate of each sample. When all 20,000 faults fitted all 5,000 samples, it took 1.3 s and 420 MB.
