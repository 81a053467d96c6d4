// What the tests of several modules share: ranges for generated inputs, and the packing of an
// invented spacecraft. This calls the program, so plain.tests must never import it.
import ./compare
import ./cover { Cover }
import ./design { Design }
import ./faults { Spacecraft }
import ./offers { Offer, PricedList }
import ./pairs { PairSet }

pub type Percent = Int where 0 <= it <= 100
pub type Cents = Int where 0 <= it <= 1500

// Counts that reach into a second word of 64 bits, and into a third.
pub type Few = Int where 0 <= it <= 70
pub type Many = Int where 0 <= it <= 140

// Returns the look-alike pairs and the priced list, as the commands have them.
pub fn packed(craft: Spacecraft, offered: [Offer]) -> (PairSet, Frozen<PricedList>) {
  (compare.find_lookalikes(Design.of(craft)), Frozen.of(PricedList.of(offered, craft.faults.size)))
}

pub fn cover_of(
  craft: Spacecraft,
  offered: [Offer],
  max_table_bits: Int = cover.default_max_table_bits,
) -> Frozen<Cover> {
  (lookalikes, list) = packed(craft, offered)
  Frozen.of(Cover(lookalikes, list, max_table_bits))
}
