# Down to the Spit

A game about a late-night kebab stand, drawn on a canvas. Each morning you bet the cash box on a cone of meat. Only its outside cooks, so it serves more slowly as it shrinks, and the concert lets out when it's already thin.

It's written in Stet, whose pages are experimental. It has been tried only in Chromium.

    stet run --watch    # serves it at http://127.0.0.1:8080, and needs Node 22.15 or later
    stet test           # the page's tests need Chromium
    stet prove
    stet release        # writes the site to site/dist

## How to play

1. **Stack.** Choose a meat, and wrap layers or drag on the cone to shape it, or swap a layer where it is. The outside sells first, and each crowd pays more while its favorite is showing and tips for eating it, so stack by the forecast.
2. **Serve.** Set the price and the burners, and hand out coupons. The owner shaves for the line, and you can swipe down the cone to help him or to fill the tray. A night takes under three minutes, and can be paused or sped up.
3. **Grow.** Leftovers are lost at 2 am. Profits buy knives, a second spit and better corners, and the $4,000 restaurant wins the game. End a night with under $20, and you're out of business.

It works with a mouse, a finger or the keyboard. With the focus on the cone, Up and Down choose a tier, and Left and Right shape or shave it. With "Swap meat" on, they choose a layer, and Enter or Space swaps it. "How to play" lists the other keys. The game is saved in the browser, and a reload loses at most the last three minutes on its clock.

## Favorites, tips and stars

- **The tray** holds 600 g, and shaved meat keeps its kind.
- **A kebab** takes as much of its buyer's favorite as the tray has, up to 120 g. The rest is beef, then chicken, then lamb. Nobody waits for a favorite.
- **A tip** is left for 60 g or more of the favorite: $1 by an office worker for chicken, $3 by a concertgoer for lamb, and $0.50 by a regular for beef. It goes into the cash box at once, and counts as profit.
- **Stars.** Each crowd gives the stand one to five, starting at three. Each above three adds $0.50 to the most that its people will pay, and each below takes $0.50 off, at any corner.
- **At closing,** each crowd counts those who were served, too slow or too late. The share of them who tipped is its rating: 1 under 20%, and one more for each 20%, up to 5. Its stars move one step toward that, unless fewer than five were counted.
- **Closing early** counts anyone in line or yet to come as too late, which can cost stars. That holds whatever the price, and when the meat runs out too. The question before closing early warns of it.
- **"Swap meat"** makes a press or a drag turn layers into the chosen meat, and keeps the cone's shape. It's off each morning.
- **A save from before tips** opens with three stars all round. Its tray is beef, those already served didn't tip, and a night that it had closed moves no stars.

## Coupons

- **Each night has ten,** free, and those left over are lost. "Hand out coupons" is off when the stand opens, and works while paused.
- **While it's on and one is left,** someone who finds the price too high by $1 or less gets $1 off. That's measured from the most that they'd pay, with the corner, the stars and the bonus. The board still shows the full price.
- **A coupon is used when its holder joins the line.** They pay $1 less than the board showed then, and tip and rate the night like anyone else. It never comes back, even if they give up or the stand closes on them.
- **Someone who'd get one but won't wait** uses none. They count as too slow and not as too pricey, since it was the wait that lost the sale.
- **"Takings"** is what people really paid.
- **A reload** keeps the switch and the coupons left. A save from before coupons opens with the switch off and none used.

## Tabs

- **Two tabs share one game,** and a night runs in the one that last started or resumed it. A change made in the other pauses it. Starting over in either starts both over.
- **A tab that opens on a damaged or missing save** starts a new game. If a game is open in another tab, that tab at once saves it again, both show it, and the notice of a refused save goes. If a night is open in several, a paused one may answer first, which costs what a reload does.
- **If that tab is asleep,** its game comes back when it wakes, unless a night has been opened in the new game, or the player has started over there. Then the new game stands.
- **A tab whose game loses says so:** "The game that was open here has been replaced by another tab's." It's silent only about a game that it made for want of a save, and that nobody has changed.

## The rules that it keeps

The rules in this list are proved, apart from what's marked as only tested.

- **Only cooked meat is shaved,** by the owner or by the player. Each stroke takes all that the knife, the cooked meat and the room in the tray allow. The owner makes one a minute while the line is short of meat, and the player can make one unless their arm is tired. How fast meat cooks, and how fast the arm tires, is only tested.
- **Layers come off from the outside in.** A night starts with the meats that were stacked, in their order. Until closing, only a tier's outer layer changes. It never grows or becomes another meat, and the one under it comes out whole and raw.
- **Grams stacked equal grams sold, dripped away and discarded,** once the stand has closed. Until then, the rest is on the spit or in the tray. The grams sold are 120 for each person who paid. How much drips, and how much burns, is only tested.
- **No kebab has meat that wasn't shaved.** The tray starts empty, and gains just what the knife takes of each meat. Meat leaves it only in a kebab or at closing.
- **A kebab is 120 g, filled in order:** its buyer's favorite, and then beef, chicken and lamb, each used up before the next. For one that's sold at the very moment of closing, the order is proved of the code that fills it, and not of the night as a whole.
- **Someone tips once, as they're served, if at least half their kebab is their favorite, and never otherwise.**
- **Stars stay between one and five.** They start at three, and move only when a closed night is entered in the books, by one step at most. They follow the share who tipped, as given above, of those who are recorded as served, too slow or too late. A night is played with that morning's stars.
- **A swap changes one layer, and never the cone's shape.** Which layers a press or a drag touches is only tested, and so is that nothing is swapped once the stand opens.
- **Someone who comes by joins the line if both the price and the quoted wait suit them, and not otherwise.** Their price is the board's, less any coupon. The most that they'll pay is their budget, adjusted for the corner and the stars, plus their bonus for the share of the outside that's their favorite.
- **No more than ten coupons are used in a night, and none comes back.** A night opens with ten and the switch off. Someone uses one just if they join the line while the switch is on, one is left, and they're short by $1 or less.
- **Each coupon takes exactly $1 off its holder's one order,** and everyone else joins at the board's price. That a night with the switch off has the same figures as before there were coupons is only tested.
- **No quoted wait runs past 2 am,** promises more meat than is left, or is shorter than the owner needs to shave and wrap it. That it's the wait that someone then really has, and that "no orders" means that they couldn't be served, is only tested.
- **The line is served in order.** The person at the front is served at the first half minute when the tray has enough, and pays the price that they joined for. Before closing, someone gives up just when they've been kept over ten minutes past their patience.
- **The stand closes at 2 am, or when there isn't the meat for a kebab,** and otherwise only after the player says yes. By then it has counted as many people as pass that night.
- **The cash box adds up.** Between nights it holds the first $200, plus each night's profit, less what was bought. Profit is what the customers paid and tipped, less the meat, the gas and the rent. A cone can't cost more than the box holds, no night is entered twice, and no upgrade is paid for twice. The books count as discarded all that wasn't sold and didn't drip.
- **A night has the best knife and the best corner that were bought.**
- **A night is called sold out if the meat ran out and more of it was sold than burnt, and not otherwise.** Any other night whose meat ran out went "Up in smoke". That "Out of business" replaces either headline is only tested.
- **A night is called "well judged" only if it sold over twice what it threw away,** and served more people than are recorded as too slow or too late. The rest of the advice is only tested.
- **An open game is never given up for one that another tab has just made for want of a save.** Once money has been spent in it, it isn't given up for any unrelated game without a notice. That's proved of the rule that chooses between two games. Marking which game is which, hearing the other tab, saving again and showing the notice are only tested.

These gaps are shared by several of those rules:

- **Who walked on, and why, is only tested.** If someone were wrongly recorded as too pricey, too slow or too late, the stars and "well judged" could be wrong, and no proof would notice.
- **The proofs are about the rules, and not about what the page shows or saves.** That it gives the rules the right values and shows their answers is only tested. So is that each night is in the books once it has closed, and that a reload or a second tab doesn't bring back a coupon.
- **The proofs trust the game's tables** of prices, tips, favorites, rents and knives, and say nothing about code that crashes. That closing early needs a yes rests on Stet's experimental model of a page.

These are only tested too: that a fat cone serves faster than a thin one; that upgrades give the figures that the shop promises; how many kebabs a cone makes; the forecast, and who comes by; the game's balance, by a scripted owner; the controls, the coupons' switch among them; that each night and morning begins with the scene in view, that the warning can always be read, and that no advice or sale moves a control; saving, opening older saves, and sharing a game between tabs; the range that the morning gives for each crowd, the report's rows, and the cash box during a night; and the figures, the cone and the chart that the page shows. Tests see the board change with the price, the wait and the night's ending, that a loss is marked as one, that the tray's picture has its mix, that a tipper and a coupon's holder are tagged, and that a crowd doesn't cover the line or the tray's label. But the words on the canvas, the color of a loss, the scenery and the people's looks were checked by eye. Nobody has listened to the sound or to a screen reader, or tried a real phone.

One thing is checked at run time: a saved game whose cash or grams don't add up, that has meat missing from under the outside, whose stars are out of range, that has used over ten coupons, or whose night doesn't fit its day or its spits, is refused. So is any other text that isn't a game. If the page opens on one, a new game starts, with a notice that says so, and the old text stays in the browser's storage as `game.unread`, unless it was just `null`. A game that's already open goes on with no notice, even if another tab then opens. The notice is only tested.

## Choices that the brief left open

- A cone has nine tiers, each of up to twelve layers, and a burner faces three tiers.
- The expected wait is exact unless the player turns a burner or swipes, or someone ahead gives up. Someone who is kept ten minutes past their patience leaves without paying.
- Customers judge the meat by what's on the outside when they arrive, even if it's raw.
- Meat never cools, on the spit or in the tray.
- Meat is paid for in the morning, and gas and rent at closing, so the last night can end in debt.
- Someone who gives up in line counts as too slow.
- Whoever tipped wears a gold tag with the amount until they're out of sight.
- Whoever uses a coupon carries a "$1 off" tag from when they join the line until they're out of sight.
- The report's "Coupons used" counts those whose holders went unserved too.
- A layer goes right round the spit, so it can be swapped from either side. Starting over, a reload or a change in another tab turns "Swap meat" off.
- Those in line have a bright outline, and everyone else passes behind them.
- Each night and each new morning scrolls the page back to the scene. On a narrow screen, the forecast goes under the controls while the stand is open.
- The night's advice is in a strip under the scene. The warning of burning stays in the window when the page is scrolled, and a tap goes through it to whatever is behind.
- The top bar keeps room for $99,999.99, so that no sale moves the scene or a control.
- The notice of a refused save or a replaced game stays until OK is pressed, the page is reloaded or the player starts over.

## The code

It's in site/src.

- rules/ has the game itself and every claim, with no vars or views. Start with tier.stet, grill.stet and night.stet.
- game.stet has the state. hand.stet and keys.stet take the input, motion.stet runs the clock, and saving.stet saves.
- scene/ draws on the canvases, and views/ has the panels.

It uses Stet's look, icons, dialog, tabs, tooltips, shortcuts, data_table and undo. It leaves out sortable, since layers are wrapped and peeled and never reordered, and toasts, since advice has to stay for as long as it applies, and the warning has to let taps through. The notice of a refused save isn't a toast either, since one would cover a phone's controls, and Escape would close it.
