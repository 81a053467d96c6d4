"""A spacecraft of many units, for test/units.py and test/prices.py."""
from harness import write_csv


def its_own_unit(offer, unit):
    return "01"[offer == unit]


class UnitDesign:
    """Each unit has a recovery and an offer, and its faults trip only the alarm that it shares with its neighbours.

    `watch` gives an offer's cell for a unit. `faults` has each one's name and unit, and may be shuffled.
    """

    def __init__(self, unit_count, faults_per_unit, units_per_alarm, watch=its_own_unit):
        self.units, self.alarms = range(unit_count), range(unit_count // units_per_alarm)
        self.faults = [(f"f{unit}_{at}", unit) for unit in self.units for at in range(faults_per_unit)]
        self.signatures = [",".join("01"[unit // units_per_alarm == alarm] for alarm in self.alarms) for unit in self.units]
        self.responses = [",".join(watch(offer, unit) for offer in self.units) for unit in self.units]

    def write(self, prices):
        """Writes faults.csv and offers.csv."""
        rows = ([name, f"reset_{unit}", self.signatures[unit]] for name, unit in self.faults)
        write_csv("faults.csv", [["fault", "recovery", *(f"alarm{at}" for at in self.alarms)], *rows])
        rows = ([name, self.responses[unit]] for name, unit in self.faults)
        write_csv("offers.csv", [["fault", *(f"x{unit}" for unit in self.units)], ["price", *prices], *rows])
