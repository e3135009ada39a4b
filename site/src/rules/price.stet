// What the board can ask for a kebab, in cents.

pub const lowest_price = 300
pub const highest_price = 1600
pub type Price = Int where lowest_price <= it <= highest_price

// A new game begins at this price.
pub const usual_price = 850
