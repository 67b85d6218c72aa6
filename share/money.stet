// Amounts of money, which are all in whole naira.

// For each word.
pub type Price = Int where 0 <= it <= 10_000, "Enter from 0 to 10,000 naira, with no kobo."

pub type Amount = Int where it >= 0

// What an order costs, and what the station has recorded for it. `paid` is none until it's ticked.
// An order from before bookings has no `cost`, and its tick alone says whether it's paid.
pub data Bill { price: Price, cost: Amount?, paid: Amount? }

// This is negative if it's overpaid.
pub fn Bill.to_pay(self) -> Int {
  if @cost is some(cost) { cost - (@paid else 0) } else { 0 }
}

pub fn Bill.is_paid(self) -> Bool {
  // The harm: that an order is listed as paid while the station is still owed for it.
  claim if result and @cost is some(cost) { @paid is some(paid) and paid >= cost }

  @paid is not none and @to_pay() <= 0
}

pub fn Bill.is_settled(self) -> Bool { @paid is not none and @to_pay() == 0 }

// Such as "₦2,000".
pub fn naira(amount: Int) -> Text { "₦{amount.with_commas()}" }
