# Down to the Spit

A game about a late-night kebab stand, drawn on a canvas. Each morning you bet the cash box on a cone of meat. Only its outside cooks, so it serves more slowly as it shrinks, and the concert lets out when it's already thin.

It's written in Stet, whose pages are experimental. It has been tried only in Chromium.

    stet run --watch    # serves it at http://127.0.0.1:8080, and needs Node 22.15 or later
    stet test           # the page's tests need Chromium
    stet prove
    stet release        # writes the site to site/dist

## How to play

1. **Stack.** Choose a meat, and wrap layers or drag on the cone to shape it. The outside sells first, and each crowd pays more while its favorite is showing, so stack by the forecast.
2. **Serve.** Set the price and the burners. The owner shaves for the line, and you can swipe down the cone to help him or to fill the tray. A night takes under three minutes, and can be paused or sped up.
3. **Grow.** Leftovers are lost at 2 am. Profits buy knives, a second spit and better corners, and the $4,000 restaurant wins the game. End a night with under $20, and you're out of business.

It works with a mouse, a finger or the keyboard. With the focus on the cone, Up and Down choose a tier, and Left and Right shape or shave it. "How to play" lists the other keys. The game is saved in the browser, and a reload loses at most the last three minutes on its clock.

## The rules that it keeps

These are proved:

- **Only cooked meat is shaved.** A stroke takes nothing from a raw tier, and all that it can from a cooked one's outer layer.
- **Layers come off from the outside in.** Heat, the knife and scraping off burnt meat change only a tier's outer layer, and a layer that they expose is raw.
- **Grams stacked equal grams sold, dripped away and discarded,** once the stand has closed. Until then, the rest is on the spit or in the tray. Meat is discarded when it burns, or at closing. The grams sold are 120 for each person who paid.
- **Someone who comes by joins the line if both the price and the expected wait suit them, and not otherwise.** Bringing each passer-by to that choice is only tested, and so is working out the wait and the most that they'll pay.
- **The person at the front is the one who's served,** at the price that they joined for.
- **The cash box adds up.** Between nights it holds the first $200, plus each night's profit, less what was bought. A cone can't cost more than it holds, no night is entered twice, and no upgrade is paid for twice. Working out a cone's cost and a night's profit is only tested.

These are only tested: that a fat cone serves faster than a thin one; cooking times and drips; the forecast; people giving up; the game's balance, by a scripted owner; the controls; saving; and the figures, the cone and the chart that the page shows. The scenery, the people and the words on the canvas were checked by eye. Nobody has listened to the sound.

## Choices that the brief left open

- A cone has nine tiers, each of up to twelve layers, and a burner faces three tiers.
- The expected wait assumes that the burners stay as they are. Someone who is kept ten minutes past their patience leaves without paying.
- Customers judge the meat by what's on the outside when they arrive. It's all mixed in the tray.
- Meat is paid for in the morning, and gas and rent at closing, so the last night can end in debt.
- Two tabs share one game, which runs in the one that was used last.

## The code

It's in site/src.

- rules/ has the game itself and every claim, with no vars or views. Start with tier.stet, grill.stet and night.stet.
- game.stet has the state. hand.stet and keys.stet take the input, motion.stet runs the clock, and saving.stet saves.
- scene/ draws on the canvases, and views/ has the panels.

It uses Stet's look, icons, dialog, tabs, tooltips, shortcuts, data_table and undo. It leaves out sortable, since layers are wrapped and peeled and never reordered, and toasts, since advice has to stay for as long as it applies.
