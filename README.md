# lookalike

Redundant flight computers only help if the right one gets switched off. `lookalike` finds a spacecraft's faults that could raise the same alarms yet need different recoveries, picks extra monitors to separate them, and diagnoses samples of alarms.

## Try it
Build it with `stet release -o out/lookalike`.

    $ out/lookalike pairs example/faults.csv
    a_bad_memory (switch_off_a) could look like b_bad_memory (switch_off_b)
    a_babbling (switch_off_a) could look like bus_open (use_spare_bus)
    a_power_short (switch_off_a) could look like battery_weak (shed_load)
    9 faults, 5 monitors, 3 look-alike pairs

    $ out/lookalike propose example/faults.csv example/offers.csv
    add a_memory_check for 40.00, which separates 1 pair
    add bus_traffic for 25.50, which separates 1 pair
    2 monitors for 65.50 in all, the cheapest choice
    3 look-alike pairs before, 1 after, which nothing on the list separates
    a_power_short (switch_off_a) could look like battery_weak (shed_load)

    $ out/lookalike diagnose example/faults.csv example/alarms.csv
    launch: recommend none
      could be healthy (none)
    orbit_12: recommend switch_off_a
      could be a_halted, a_bad_memory (switch_off_a)
    orbit_40: no recommendation, since the candidates disagree
      could be a_bad_memory (switch_off_a)
      could be b_bad_memory (switch_off_b)
    eclipse: recommend switch_off_b
      could be b_halted, b_bad_memory (switch_off_b)
    flare: no recommendation, since no listed fault fits

With `--summary`, `pairs` and `propose` count the pairs without listing them. The exit code is 0 if all is clear, 1 if look-alike pairs remain or a sample gets no recommendation, and 2 for an error.

## The files
All three are CSV with a column for each monitor. A cell is `1` if the monitor trips, `0` if it stays quiet, and `?` if it might do either.

| File | Header | Rows |
|-|-|-|
| [Faults](example/faults.csv) | `fault,recovery,` and the fitted monitors | One for each fault. List a healthy spacecraft too, to find the faults that could go unnoticed. |
| [Offers](example/offers.csv) | `fault,` and the monitors that could be added | First `price`, with up to two decimal places, and then one for each fault, in any order. |
| [Alarms](example/alarms.csv) | `sample,` and the fitted monitors, in any order | One for each sample. `?` is a missing reading. |

## How far to trust it
**Proved,** for any signatures:
- In the plain comparison, two faults are distinguishable just when a monitor definitely trips for one and definitely stays quiet for the other. Such faults can never raise the same alarms, and any other two can.
- A diagnosis's candidates are just the faults that no reading contradicts. It recommends a recovery just when there are candidates and all of them need it.
- If one listed fault raised the alarms as its signature says, it stays a candidate and no other recovery is recommended, whichever readings are missing.

**Checked on every run of `propose`:** the proposed monitors separate as many pairs as the whole priced list would.

**Only tested:**
- The SIMD search finds exactly the pairs that a plain comparison does. That's tried on generated spacecraft, and by test/large.py on the built program with 5,000 faults.
- A proposal has no spare monitor, and one that's called the cheapest costs no more than any other subset that does as well.
- Reading the files, and printing the reports.

## Speed
One vector instruction compares a fault with hundreds of others on one monitor (see src/compare.stet). On four cores, with 10,000 faults and 300 monitors, `pairs` takes under 0.1 s, and `diagnose` takes 0.2 s for 1,000 samples. `propose` takes under 2 s with 200 offers, nearly all of it spent looking for a cheaper choice. That search usually finishes for a few dozen offers. When it doesn't, the report says that a cheaper choice may exist.

Time and memory grow with the number of look-alike pairs. With 47 million of them and 1,000 offers, `propose` took 13 s and 500 MB.
