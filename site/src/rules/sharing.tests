type Change = nothing | price | stack | purchase | settled

test "a stand-in gives way without a notice only if nobody has changed it" {
  change = Change.all[each(0..Change.all.size)]
  var open = Snapshot { ..Snapshot.first_morning(7), origin: "here", is_stand_in: true }
  match change {
    :nothing => {}
    :price => open.opening_price = 900
    :stack => open.stack.swap(0, 0, :lamb)
    :purchase => expect open.career.buy(:sharp_knife)
    :settled => open.is_stand_in = false
  }

  saved = Snapshot { ..Snapshot.first_morning(1), origin: "there" }
  expect respond(open, saved) == if change == :nothing { Response.give_way } else { :announce }
}
