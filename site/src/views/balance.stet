// A sum of money, in the color of a loss if it's below zero.
import ../rules/units { dollars }

pub view Balance(cents: Int) {
  <b class={if cents < 0 { "bad" } else { "good" }}>
    {dollars(cents)}
  </b>
}
