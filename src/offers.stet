// The extra monitors that could be bought.
import ./faults { Response }

// In any one unit, such as dollars or grams.
pub type Price = Decimal(2)

// There's a response for each fault, in the spacecraft's order.
pub data Offer { name: Text, price: Price, responses: List<Response> } where price.units >= 0
