# Down to the Spit

This is a browser game about a late-night kebab stand. Each morning you bet the cash box on a cone of meat. Only its outside cooks, so it serves more slowly as it shrinks, and the concert lets out when it's already thin. You start with $200, and you win by buying a $4,000 restaurant.

## Play a first night

You need Stet, and Node 22.15 or later. Run this, and open http://127.0.0.1:8080.

    stet run --watch

If the page shows an earlier game, press "How to play", "New game" and "Start over".

1. The morning offers the house cone, which weighs 6,800 g, at $8.50 a kebab. Press "Bet $157.68 and open". The cash box falls to $42.32.
2. At once, press 1 to turn all the burners to Low, which never burns meat.
3. Press "4×". The owner shaves and serves by himself, and the night is over in about 40 seconds.
4. The report shows −$157.68 for meat, −$20.00 for rent and 0 g burnt. The grams that were sold, dripped away and discarded add up to 6,800. The takings and the profit vary, since each game has its own passers-by.
5. Press "Next morning". The cash box holds $200 plus the night's profit.

To do better, stack by the forecast, since the outside sells first and each crowd has a favorite meat. Turn up the burners for a rush, swipe down the cone to help the owner or fill the tray, and drop the price before the leftovers are lost. Profits buy knives, a second spit and better corners.

## The rules

This is the only record of the rules. Those that end in ✓ are proved, and the rest are [only tested](#what-is-proved-and-what-is-only-tested).

### The cone

- A cone has nine tiers, each of up to twelve layers, and a burner faces three tiers.
- In the morning, you choose a meat, and wrap layers or drag on the cone to shape it.
- While "Swap meat" is on, a press or a drag turns layers into the chosen meat, from either side of the spit. Opening the stand, starting over, a reload or a change in another tab turns it off.
- A swap changes one layer, and never the cone's shape. ✓
- A night starts with the meats that were stacked, in their order. Until closing, only a tier's outer layer changes. It never grows or becomes another meat, and the one under it comes out whole and raw. ✓
- Meat never cools, on the spit or in the tray.

### Shaving and kebabs

- Only cooked meat is shaved, and each stroke takes all that the knife, the cooked meat and the room in the tray allow. The owner makes one a minute while the line is short of meat, and you can make one unless your arm is tired. ✓
- The tray holds 600 g. It starts empty, and gains just what the knife takes of each meat. Meat leaves it only in a kebab or at closing. ✓
- A kebab is 120 g. It takes its buyer's favorite, and then beef, chicken and lamb, each used up before the next. Nobody waits for a favorite. ✓
- At closing, the grams stacked equal the grams sold, dripped away and discarded. Until then, the rest is on the spit or in the tray. The grams sold are 120 for each person who paid. ✓

### The line

- Someone who comes by joins the line just if both the price and the quoted wait suit them. Their price is the board's, less any coupon. ✓
- The most that they'll pay is their budget, adjusted for the corner and the stars, plus a bonus for the share of the outside that's their favorite as they arrive, even if it's raw. ✓
- No quoted wait runs past 2 am, promises more meat than is left, or is shorter than the owner needs to shave and wrap it. ✓
- The quoted wait is exact unless you turn a burner or swipe, or someone ahead gives up. "No orders" means that a newcomer couldn't be served.
- The person at the front is served at the first half minute when the tray has enough, and pays the price that they joined for. ✓
- Before closing, someone gives up without paying just when they've been kept over ten minutes past their patience. ✓
- Someone who walks on counts as too pricey or else as too slow, but as too late if the line will eat all the meat. Someone who gives up counts as too slow.

### Coupons

- A night opens with ten free coupons, whatever was left of the last night's, and with "Hand out coupons" off. ✓
- Someone uses one just if they join the line while that switch is on, one is left, and the board's price is above the most that they'll pay by $1 or less. ✓
- It takes exactly $1 off their one order. It never comes back, even if they give up or the stand closes on them. ✓
- Someone who'd get one but won't wait counts as too slow, and not as too pricey.
- The switch works while the game is paused, and the board still shows the full price. A holder tips and rates the night like anyone else.
- The report's "Coupons used" includes those whose holders went unserved.

### Tips and stars

- Someone tips once, as they're served, just if 60 g or more of their kebab is their favorite. ✓
- An office worker tips $1 for chicken, a concertgoer $3 for lamb, and a regular $0.50 for beef. A tip goes into the cash box at once.
- Each crowd gives the stand one to five stars, starting at three. Each above three adds $0.50 to the most that its people will pay, and each below takes $0.50 off, at any corner. A night is played with that morning's stars. ✓
- Stars move only when a closed night is entered in the books. Each crowd counts those who are recorded as served, too slow or too late. The share who tipped is its rating: 1 under 20%, and one more for each 20%, up to 5. Its stars move one step toward that, unless fewer than five were counted. ✓

### Closing

- The stand closes at 2 am or when there isn't the meat for a kebab, and otherwise only after you say yes. By then it has counted as many people as pass that night. ✓
- Leftovers are lost. Anyone in line or yet to come counts as too late, whatever the price, which can cost stars. The question before closing early warns of that.
- A night whose meat ran out is called sold out if more was sold than burnt, and otherwise it went "Up in smoke". ✓
- A night is called "well judged" only if it sold over twice what it threw away, and served more people than are recorded as too slow or too late. ✓

### Money

- Between nights, the cash box holds the first $200, plus each night's profit, less what was bought. Profit is what people really paid, which is the "Takings", plus their tips, less the meat, the gas and the rent. ✓
- A cone can't cost more than the box holds, no night is entered twice, and no upgrade is paid for twice. The books count as discarded all that wasn't sold and didn't drip. ✓
- A night has the best knife and the best corner that were bought. ✓
- Meat is paid for in the morning, and gas and rent at closing, so the last night can end in debt. If a night leaves under $20, the game is over, and the report's headline is "Out of business".

### The page

- A night takes under three minutes, and can be paused or sped up.
- It works with a mouse, a finger or the keyboard. With the focus on the cone, Up and Down choose a tier, and Left and Right shape or shave it. With "Swap meat" on, they choose a layer, and Enter or Space swaps it. "How to play" lists the other keys.
- Those in line have a bright outline, and everyone else passes behind them. Whoever tips wears a gold tag with the amount, and whoever joins with a coupon carries a "$1 off" tag, until they're out of sight.
- Each night and each morning scrolls the page back to the scene. On a narrow screen, the forecast goes under the controls while the stand is open.
- The night's advice is in a strip under the scene. The warning of burning stays in the window at any scroll, and a tap goes through it.
- No advice or sale moves the scene or a control. The top bar keeps room for $99,999.99.

### Saving

- The game is saved in the browser. A reload loses at most three minutes on its clock, and keeps the coupons' switch and the coupons left.
- A save from before tips opens with three stars all round and a tray of beef. Those already served didn't tip, and a night that it had closed moves no stars. A save from before coupons opens with the switch off and none used.
- Each save is checked as it's read. It's refused if it isn't a game, its cash or grams don't add up, meat is missing from under the outside, its stars are out of range, it has used over ten coupons, or its night doesn't fit its day or its spits.
- If the page opens on a refused save, a new game starts, with a notice. The old text stays in the browser's storage as `game.unread`, unless it was just `null`. A game that's already open goes on with no notice.
- The notice of a refused save or a replaced game stays until you press OK, reload or start over.

### Tabs

- Tabs share one game, and a night runs in the one that last started or resumed it. A change made in another pauses it. Starting over in one starts them all over.
- A tab that opens on a damaged or missing save makes a new game. If a game is open in another tab, that tab at once saves it again, both show it, and the notice of a refused save goes. If a night is open in several, a paused one may answer first, which costs what a reload does.
- If that other tab is asleep, its game comes back when it wakes, unless a night has been opened in the new game or you've started over there. Then the new game stands.
- A tab whose game loses says, "The game that was open here has been replaced by another tab's." It's silent only about a game that it made for want of a save, and that nobody has changed.
- The rule that chooses between two games never gives up an open one for one that's marked as made for want of a save. Once money has been spent in a game, it never gives that up for an unrelated one without calling for a notice. ✓

## What is proved and what is only tested

A rule that ends in ✓ is proved for every input, within three limits:

- The proofs trust the game's tables of prices, tips, favorites, rents and knives, and say nothing about code that crashes.
- For a kebab that's sold at the very moment of closing, the order of its meats is proved of the code that fills it, and not of the whole night.
- That closing early needs a yes rests on Stet's experimental model of a page.

Every other rule is only tested, and so is all of this:

- **Why someone walked on is only tested.** If they were wrongly recorded as too pricey, too slow or too late, the stars and "well judged" could be wrong, and no proof would notice.
- **The rates are only tested.** They are how fast meat cooks, drips and burns, how fast your arm tires, how many kebabs a cone makes, and that a fat cone serves faster than a thin one.
- **So is the rest of the game:** the forecast and who comes by, the shop's promises, the other advice, and the balance, which a scripted owner tries.
- **The page is only tested.** No proof says that it gives the rules the right values, shows their answers, enters each closed night in the books, or picks the right layers under a drag. Tests read back its figures and some pixels of the scene and the chart.
- **Saving and tabs are only tested,** apart from the choice between two games. That includes marking which game is which, showing the notice, and that neither a reload nor a second tab brings back a coupon.

The words on the canvas, the color of a loss, the scenery and the people's looks were only checked by eye. Stet's pages are experimental, and this one has been tried only in Chromium. Nobody has listened to the sound or a screen reader, or tried a real phone.

## The code

    stet test       # the page's tests need Chromium, and take several minutes
    stet prove
    stet release    # writes the site to site/dist

The code is in site/src, and the styles are in site/style.css.

- rules/ has the game itself and its claims, with no vars or views. Start with tier.stet, grill.stet and night.stet, whose parts are in night/. Spec functions and slow models look like the code that they check, and must stay separate from it.
- game.stet has the state, and motion.stet runs the clock. hand.stet, tool.stet and keys.stet take the input.
- saving.stet saves the game, and sharing.stet shares it between tabs.
- scene/ draws on the canvases, and views/ has the panels.
- Tests are beside what they test, and those of the layout are in sight.tests. Their shared steps are in helpers.tests and rules/helpers.tests.

The page uses Stet's look, icons, dialog, tabs, tooltips, shortcuts, data_table and undo. It leaves out sortable, since layers are never reordered. It leaves out toasts, since advice has to stay for as long as it applies, the warning has to let taps through, and a notice mustn't cover a phone's controls or close on Escape.
