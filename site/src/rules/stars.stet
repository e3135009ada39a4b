// What each crowd thinks of the stand, which sways what its people will pay.
import json { Json }

import ./crowd { Crowd, budgets }
import ./gear { Corner }

pub const most_stars = 5
const usual_stars = 3
pub const cents_a_star = 50

// A crowd's stars don't move unless this many of it were counted.
pub const quorum = 5

pub type Rating = Int where 1 <= it <= most_stars

pub data Stars {
  office: Rating = usual_stars,
  concert: Rating = usual_stars,
  regulars: Rating = usual_stars,
}

pub Stars is Json

pub fn Stars.from(self, crowd: Crowd) -> Rating {
  match crowd {
    :office => @office
    :concert => @concert
    :regulars => @regulars
  }
}

// What the stars and the corner add to the budget of each of a crowd.
pub fn Stars.premium(self, crowd: Crowd, corner: Corner) -> Int {
  corner.premium + cents_a_star * (@from(crowd) - usual_stars)
}

// The least and the most that one of a crowd will pay, before the bonus for what's on the outside.
pub fn Stars.price_range(self, crowd: Crowd, corner: Corner) -> (Int, Int) {
  (least, most) = budgets(crowd)
  (least + @premium(crowd, corner), most + @premium(crowd, corner))
}

// A night's rating is 1, and one more for each of these shares that tipped.
spec fn rating(tipped: Int, counted: Int) -> Int {
  1 + [20, 40, 60, 80].count(percent => 100 * tipped >= percent * counted)
}

// A crowd's stars after a night on which `tipped` of the `counted` left a tip.
pub fn next_stars(stars: Rating, tipped: Int, counted: Int) -> Rating {
  require 0 <= tipped <= counted
  claim result
    == if counted < 5 { stars } else { stars + (rating(tipped, counted) - stars).clamp(-1, 1) }

  // Pleasing everyone never costs a star, and pleasing nobody never earns one.
  claim (tipped < counted or result >= stars) and (tipped > 0 or result <= stars)

  if counted < quorum { return stars }
  earned = min(1 + most_stars * tipped / counted, most_stars)
  earned.clamp(stars - 1, stars + 1)
}
