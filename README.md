# lookalike

Redundant flight computers only help if the right one gets switched off. `lookalike` finds a spacecraft's faults that could raise the same alarms yet need different recoveries, picks extra monitors to separate them, and diagnoses samples of alarms.

## Try it
Build it with `stet release -o out/lookalike`.

    $ out/lookalike pairs example/faults.csv
    a_bad_memory (switch_off_a) could look like b_bad_memory (switch_off_b)
    a_babbling (switch_off_a) could look like bus_open (use_spare_bus)
    a_power_short (switch_off_a) could look like battery_weak (shed_load)
    9 faults, 5 monitors, 3 look-alike pairs

    $ out/lookalike propose example/faults.csv example/offers.csv
    add a_memory_check for 40.00, which separates 1 pair
    add bus_traffic for 25.50, which separates 1 pair
    2 monitors for 65.50 in all, the cheapest choice
    3 look-alike pairs before, 1 after, which nothing on the list separates
    a_power_short (switch_off_a) could look like battery_weak (shed_load)

    $ out/lookalike diagnose example/faults.csv example/alarms.csv
    launch: recommend none
      could be healthy (none)
    orbit_12: recommend switch_off_a
      could be a_halted, a_bad_memory (switch_off_a)
    orbit_40: no recommendation, since the candidates disagree
      could be a_bad_memory (switch_off_a)
      could be b_bad_memory (switch_off_b)
    eclipse: recommend switch_off_b
      could be b_halted, b_bad_memory (switch_off_b)
    flare: no recommendation, since no listed fault fits

With `--summary`, `pairs` and `propose` count the pairs without listing them. The exit code is 0 if all is clear, 1 if look-alike pairs remain or a sample gets no recommendation, and 2 for an error.

## The files
All three are CSV with a column for each monitor. A cell is `1` if the monitor trips, `0` if it stays quiet, and `?` if it might do either.

| File | Header | Rows |
|-|-|-|
| [Faults](example/faults.csv) | `fault,recovery,` and the fitted monitors | One for each fault. List a healthy spacecraft too, to find the faults that could go unnoticed. |
| [Offers](example/offers.csv) | `fault,` and the monitors that could be added | First `price`, with up to two decimal places, and then one for each fault, in any order. |
| [Alarms](example/alarms.csv) | `sample,` and the fitted monitors, in any order | One for each sample. `?` is a missing reading. |

## How far to trust it
The commands run fast versions of plain code. The plain comparison and the plain diagnosis are proved, and the fast versions are only tested against them.

**Proved of the plain versions,** for any signatures:
- Two faults are distinguishable just when a monitor definitely trips for one and definitely stays quiet for the other. Such faults can never raise the same alarms, and any other two can.
- A diagnosis's candidates are just the faults that no reading contradicts. It recommends a recovery just when there are candidates and all of them need it.
- If one listed fault raised the alarms as its signature says, it stays a candidate and no other recovery is recommended, whichever readings are missing.

**Proved of the code that `diagnose` runs:** given the candidates that it found, and a number for each fault's recovery, it recommends a recovery just when there are candidates and all of them have that number. Finding the candidates and numbering the recoveries are only tested.

**Checked on every run of `propose`:** in its table of which offers separate which pairs, the proposed monitors separate every pair that the whole priced list would. Making that table is only tested.

**Only tested:**
- The SIMD comparison finds exactly the pairs, and the candidates, that the plain versions do. That's tried on generated spacecraft, and by test/large.py on the built program with 5,000 faults.
- A proposal has no spare monitor, and one that's called the cheapest costs no more than any other subset that does as well.
- A proposal is the one that the plain search in src/plain_proposal.tests makes, wherever the work runs out and however the cores take turns. test/review.py tries real threads, with 20,000 faults.
- Reading the files, which includes that the SIMD reader agrees with the careful one, and printing the reports.

## Speed
These times are for one revision of a large design, on four cores with AVX-512 and with the files in the system's cache. It has 20,000 faults, 600 monitors (25 MB) and some 52,000 look-alike pairs. With only AVX2, `propose` takes about a fifth longer.

| Command | Time | Memory |
|-|-|-|
| `pairs`, with the pairs listed | 7 ms | 10 MB |
| `propose`, with 300 offers that each watch one subsystem | 12 ms | 12 MB |
| `propose`, with 300 offers that overlap widely | 12 ms | 11 MB |
| `diagnose`, with 5,000 samples | 7 ms | 9 MB |

To time it yourself, run `bench/invent.py /tmp/review` and then `bench/review.py /tmp/review 20 out/lookalike`. That prints totals for five revisions.

- **Reading** is done in pieces on all cores, 64 cells at a time (src/scan.stet). A row is slower if it has quotes, spaces around a cell or a name that isn't ASCII. A pipe, or a file with a mistake or a cell that runs over two lines, is read whole on one core, which takes about 0.2 s for 25 MB.
- **Comparing** applies one monitor to 512 faults with each vector instruction (src/compare.stet).
- **The search** for a cheaper proposal has a fixed limit on its work (src/cheapest.stet). It usually finishes for a few dozen offers. When it doesn't, the report says that a cheaper choice may exist.

Time grows with the number of look-alike pairs, and so does the memory of `propose`. With 24 million of them and 200 offers, `propose` took 1.2 s and 380 MB.
