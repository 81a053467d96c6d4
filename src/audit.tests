import random
import ./fixtures { Many, Percent, packed }
import ./plain

// The claims say that a bad choice is never accepted. This shows that a good one always is.
test "a choice is accepted just when it does all that the list can, with nothing to spare" (
  seed: u64,
  offer_count: Many,
  definite: Percent,
) {
  var rng = random.new(seed)
  craft = plain.invent_spacecraft(edit rng, 6, 1, 3, 50)
  offered = plain.invent_offers(edit rng, offer_count, 6, definite)
  (lookalikes, list) = packed(craft, offered)
  all_pairs = plain.lookalikes(craft)
  var everything = List.filled_by(offer_count, at => Size(at))
  inseparable = plain.left_after(all_pairs, offered, everything)
  whole_list = list.row_for(everything)

  rng.shuffle(edit everything)
  var good = copy everything
  for offer in everything {
    fewer = good.filter(other => other != offer)
    if plain.left_after(all_pairs, offered, fewer) == inseparable { good = fewer }
  }

  expect pairs_left(lookalikes, list, list.row_for(good), whole_list)?.list() == inseparable
  for offer in everything {
    bad = if good.has(offer) { good.filter(other => other != offer) } else { good + [offer] }
    expect pairs_left(lookalikes, list, list.row_for(bad), whole_list) is none
  }
}

test "a choice may leave pairs just when no affordable offer separates them" (
  seed: u64,
  offer_count: Many,
  definite: Percent,
) {
  var rng = random.new(seed)
  craft = plain.invent_spacecraft(edit rng, 6, 1, 3, 50)
  offered = plain.invent_offers(edit rng, offer_count, 6, definite)
  (lookalikes, list) = packed(craft, offered)
  all_pairs = plain.lookalikes(craft)
  everything = List.filled_by(offer_count, at => Size(at))
  useful = everything.filter(at => plain.left_after(all_pairs, offered, [at]) != all_pairs)
  chosen = [rng.choice(useful) else return]
  left = plain.left_after(all_pairs, offered, chosen)

  for offer in everything {
    found = pairs_left(lookalikes, list, list.row_for(chosen), list.row_for([offer]))
    if plain.left_after(left, offered, [offer]) == left {
      expect found?.list() == left
    } else {
      expect found is none
    }
  }
}
