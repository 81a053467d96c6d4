fn mistake_in(read: fn() fails Mistake) -> Text {
  read() catch mistake { return "{mistake.line}: {mistake.message}" }
  "no mistake"
}

fn mistake_in_faults(text: Str) -> Text {
  mistake_in(() => { _ = read_spacecraft(text) })
}

test "faults are read as a spreadsheet saves them" {
  text = "\u{feff}fault, recovery,a,b\r\n\"leak, slow\",vent, 1 ,?\r\n\r\n,,,\r\nstuck,reset,0,1"
  expect read_spacecraft(text) == Spacecraft {
    monitors: ["a", "b"],
    faults: [
      Fault { name: "leak, slow", recovery: "vent", signature: [:trips, :either] },
      Fault { name: "stuck", recovery: "reset", signature: [:quiet, :trips] },
    ],
  }
}

test "each response reads back from its symbol" {
  response = each(Response.all)
  expect response_of(response.symbol) == response
}

test "a spacecraft may have no monitors yet" {
  expect read_spacecraft("fault,recovery\nleak,vent\n").faults[0].signature.is_empty()
}

test "a mistake in the faults is refused with its line" {
  expect mistake_in_faults("") == "1: the header must begin with fault,recovery"
  expect mistake_in_faults("\nfault\n") == "2: the header must begin with fault,recovery"
  expect mistake_in_faults("fault,recovery,a, a\n") == "1: the monitor a is listed twice"
  expect mistake_in_faults("fault,recovery,a,\n") == "1: a monitor has no name"

  header = "fault,recovery,a\n"
  expect mistake_in_faults(header) == "1: no faults are listed"
  expect mistake_in_faults("{header}f,r,1\n\nf,s,0") == "4: the fault f is listed twice"
  expect mistake_in_faults("{header},r,1") == "2: a fault has no name"
  expect mistake_in_faults("{header}f, ,1") == "2: a recovery has no name"
  expect mistake_in_faults("{header}\"f\ng\",r,1") == "2: a fault's name has a control character"
  expect mistake_in_faults("{header}f,r") == "2: the row has 2 cells, but the header has 3"
  expect mistake_in_faults("{header}f,r,1,0") == "2: the row has 4 cells, but the header has 3"
  expect mistake_in_faults("{header}f,r,") == "2: a must be 1, 0 or ?, not \"\""
  expect mistake_in_faults("{header}f,r,10") == "2: a must be 1, 0 or ?, not \"10\""
  expect mistake_in_faults("{header}\"f,r,1") == "2: a quote isn't closed"
}

test "a recovery that's only a zero-width space has no name" {
  expect mistake_in_faults("fault,recovery,m\na,\u{200b},1\nb,\u{200b},1")
    == "2: a recovery has no name"
}

table Unseen       | text: Str {
  space            | " "
  no_break_space   | "\u{a0}"
  soft_hyphen      | "\u{ad}"
  zero_width_space | "\u{200b}"
  joiner           | "\u{200d}"
  word_joiner      | "\u{2060}"
  filler           | "\u{3164}"
  byte_order_mark  | "\u{feff}"
}

test "a name is accepted just when some of it can be seen" (unseen: List<Unseen>) {
  gap = unseen.map(char => char.text).join("")
  expect mistake_in_faults("fault,recovery,{gap}\nf,r,1") == "1: a monitor has no name"
  expect mistake_in_faults("fault,recovery,m\n{gap},r,1") == "2: a fault has no name"
  expect mistake_in_faults("fault,recovery,m\nf,{gap},1") == "2: a recovery has no name"
  expect mistake_in_samples("sample,a,b,c\n{gap},1,1,1") == "2: a sample has no name"
  expect read_line("f,{gap},1", 2, ["m"]) fails Mistake { .. }
  expect mistake_in_faults("fault,recovery,{gap}m\nf{gap},{gap}r{gap},1") == "no mistake"
}

const fitted: List<Text> = ["a", "b", "c"]
const fault_names: List<Text> = ["f", "g"]

fn mistake_in_samples(text: Str) -> Text {
  mistake_in(() => { _ = read_samples(text, fitted) })
}

test "a sample's readings are matched to monitors by name" {
  expect read_samples("sample,c,a,b\nnoon,1,0,?", fitted)
    == [Sample { name: "noon", readings: [:quiet, :either, :trips] }]
}

test "a mistake in the samples is refused with its line" {
  expect mistake_in_samples("fault,a,b,c") == "1: the header must begin with sample"
  expect mistake_in_samples("sample,a,b") == "1: the monitor c has no column"
  expect mistake_in_samples("sample,a,b,c,d") == "1: the monitor d isn't in the list of faults"
  expect mistake_in_samples("sample,a,b,c") == "1: no samples are listed"
  expect mistake_in_samples("sample,c,b,a\ns,,1,1") == "2: c must be 1, 0 or ?, not \"\""
  expect mistake_in_samples("sample,a,b,c\ns,1,1,1\ns,0,0,0") == "3: the sample s is listed twice"
}

fn mistake_in_offers(text: Str) -> Text {
  mistake_in(() => { _ = read_offers(text, fitted, fault_names) })
}

test "an offer's responses are matched to faults by name" {
  expect read_offers("fault,x,y\nprice,12.5,0\ng,1,?\nf,0,1", fitted, fault_names) == [
    Offer { name: "x", price: 12.50, responses: [:quiet, :trips] },
    Offer { name: "y", price: 0, responses: [:trips, :either] },
  ]
  expect read_offers("fault\nprice\nf\ng", fitted, fault_names).is_empty()
}

test "a mistake in the priced list is refused with its line" {
  expect mistake_in_offers("fault,x,a") == "1: the monitor a is already fitted"
  expect mistake_in_offers("fault,x") == "1: the row after the header must begin with price"
  expect mistake_in_offers("fault,x\nf,1") == "2: the row after the header must begin with price"
  expect mistake_in_offers("fault,x\nprice,-1") == "2: x has a negative price"
  expect mistake_in_offers("fault,x,y\nprice,50000000000000000,50000000000000000")
    == "2: the prices are too large to add up"
  expect mistake_in_offers("fault,x\nprice,1\nf,1") == "3: the fault g has no row"
  expect mistake_in_offers("fault,x\nprice,1\nf,1\nf,0") == "4: the fault f is listed twice"
  expect mistake_in_offers("fault,x\nprice,1\nh,1") == "3: the fault h isn't in the list of faults"
}

test "a price is never rounded or guessed" {
  price = each("", "?", "$5", "0.125", "99999999999999999999")
  expect mistake_in_offers("fault,x\nprice,{price}")
    == "2: x needs a price such as 12 or 12.50, not \"{price}\""
}

test "a point between thousands isn't taken for a decimal point" {
  expect mistake_in_offers("fault,x,y\nprice,900,1.500\nf,1,1\ng,0,0")
    == "2: y needs a price such as 12 or 12.50, not \"1.500\""
}

// A spreadsheet that shows a number as 1.23E+11 saves it that way, rounded.
test "a price is read just when it's written in full, with up to two places" (whole: u32) {
  (places, hundredths) = each(
    ("", 0),
    (".", 0),
    (".5", 50),
    (".05", 5),
    (".50", 50),
    (".000", 0),
    (".250", 25),
    (".2500", 25),
  )
  exponent = each("", "e0", "E+03", "e-1")
  price = "{whole}{places}{exponent}"
  text = "fault,x\nprice,{price}\nf,1\ng,0"
  if places.size <= ".00".size and exponent == "" {
    expect read_offers(text, fitted, fault_names)[0].price.units == 100 * Int(whole) + hundredths
  } else {
    expect mistake_in_offers(text) == "2: x needs a price such as 12 or 12.50, not \"{price}\""
  }
}

fn mistake_in_weights(text: Str) -> Text {
  mistake_in(() => { _ = read_weights(text, fault_names) })
}

test "weights are matched to faults by name, and a fault with no row weighs 1" {
  expect read_weights("fault,weight\ng,1000000\nf,1", fault_names).by_fault == [1, 1_000_000]
  text = "\u{feff}fault, weight\r\n,\r\n\"g\", 000000000000000000000007 \r\n"
  expect read_weights(text, fault_names).by_fault == [1, 7]
}

test "the weights' header must be exact" {
  header = each("", "fault", "weight,fault", "Fault,Weight", "fault,weight,", "fault,weight,note")
  expect mistake_in_weights(header) == "1: the header must be fault,weight"
}

test "a mistake in the weights is refused with its line" {
  header = "fault,weight\n"
  expect mistake_in_weights(header) == "1: no weights are listed"
  expect mistake_in_weights("{header}h,1") == "2: the fault h isn't in the list of faults"
  expect mistake_in_weights("{header}f,1\n\nf,1") == "4: the fault f is listed twice"
  expect mistake_in_weights("{header},1") == "2: a fault has no name"
  expect mistake_in_weights("{header}f") == "2: the row has 1 cell, but the header has 2"
  expect mistake_in_weights("{header}f,1,000") == "2: the row has 3 cells, but the header has 2"
}

test "a weight is in digits alone, from 1 to a million" {
  weight =
    each("", "0", "1000001", "18446744073709551617", "-1", "+1", "1.0", "1e3", "1_0", "1 0", "٣")
  expect mistake_in_weights("fault,weight\nf,{weight}")
    == "2: a weight must be in digits, from 1 to 1000000, not \"{weight}\""
}
