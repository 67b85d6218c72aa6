// Amounts of money, which are all in whole naira.

// For each word.
pub type Price = Int where 0 <= it <= 10_000, "Enter from 0 to 10,000 naira, with no kobo."

// Such as "₦2,000".
pub fn naira(amount: Int) -> Text { "₦{amount.with_commas()}" }
