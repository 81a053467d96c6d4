import random
import ./compare
import ./plain
import ./sheets

type Percent = Int where 0 <= it <= 100
type OfferCount = Int where 0 <= it <= 8

fn Proposal.chosen(self) -> List<Size> { @picks.map(pick => pick.offer) }

// The fault a has to be told apart from each of b, c and d.
fn names_proposed(priced_list: Str) -> List<Text> {
  craft = sheets.read_spacecraft("fault,recovery\na,reset\nb,vent\nc,vent\nd,vent")
  offered = sheets.read_offers(priced_list, craft)
  propose(compare.find_lookalikes(craft), offered).chosen().map(at => offered[at].name)
}

test "a proposal separates all that can be, with nothing to spare" (
  seed: u64,
  offer_count: OfferCount,
  definite: Percent,
) {
  var rng = random.new(seed)
  fault_count = if rng.below(8) == 0 { 70 } else { 2 + rng.below(12) }
  craft = plain.invent_spacecraft(edit rng, fault_count, 4, 3, 80)
  offered = plain.invent_offers(edit rng, offer_count, fault_count, definite)
  pairs = plain.lookalikes(craft)
  inseparable = plain.left_after(pairs, offered, List.filled_by(offer_count, at => Size(at)))

  proposal = propose(compare.find_lookalikes(craft), offered)
  chosen = proposal.chosen()
  expect plain.left_after(pairs, offered, chosen) == inseparable
  expect proposal.left.list() == inseparable
  expect proposal.total == chosen.sum(at => offered[at].price)
  for pick in proposal.picks {
    expect pick.pair_count == pairs.size - plain.left_after(pairs, offered, [pick.offer]).size
    expect plain.left_after(pairs, offered, chosen.filter(at => at != pick.offer)) != inseparable
  }
}

test "a monitor that might do either is no help, even for free" {
  expect names_proposed("fault,vague,sure\nprice,0,9\na,?,1\nb,0,0\nc,1,0\nd,0,0") == ["sure"]
}

test "a bargain is dropped if a later choice does its job" {
  expect names_proposed("fault,part,all\nprice,1,9\na,1,1\nb,0,0\nc,?,0\nd,?,0") == ["all"]
}

test "of two equal offers, the first is chosen" {
  expect names_proposed("fault,x,y\nprice,2,2\na,1,0\nb,0,1\nc,0,1\nd,0,1") == ["x"]
}
