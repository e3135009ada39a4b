// Coupons take a little off the price for those who wouldn't otherwise pay it.
part of night

pub const coupons_a_night = 10
pub const coupon_cents = 100

pub fn Night.coupons_left(self) -> Int { coupons_a_night - @coupon_holders.size }

// Whether someone who'll pay at most `top_price` gets a coupon, should they join the line.
fn Night.gets_coupon(self, top_price: Int) -> Bool {
  @offers_coupons and @coupons_left() > 0 and @price - coupon_cents <= top_price < @price
}
