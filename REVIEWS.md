# Reviews

## 2027-01-08, at 183c0b9

Two bugs, neither in the rules of trade. All of this was seen in the built page, in Chromium.

### What I tried

- 24 whole nights with random cones, gear and stars, and random prices, burners, coupons, swipes and reloads, against a model written separately in Python. Each sale's time and price, the coupons, tips, grams, profit and stars all matched. The model took its passers-by from the game.
- Double clicks, a drag let go off the canvas, keys under each dialog, Undo at the widest cone, and 300 nights in the books.
- Two tabs, with one frozen or brought back by Back, and storage that's full, blocked, cleared or cut short.
- The morning, the night and the report at ten window sizes from 320 × 568 up, with one spit and with two.
- I didn't try sound, a screen reader, a real phone or another browser.

### Bugs, worst first

**1. Opening a second tab wipes out an open game whose save is damaged.**

- Input: have the page open on the morning of day 4, with $1,400. From outside, cut the saved text to its first 40 characters. Touch nothing in that tab, and open the page in a second one.
- Right answer: the first tab is still on day 4 with $1,400.00. README.md says of a refused save, "A game that's already open goes on with no notice", and that tab has the only good copy.
- What it did: the first tab changed to day 1 with $200.00, and said nothing. Only the second showed the notice. `game.unread` has just the 40 characters, so the game is lost. It needs a damaged save, so it should be rare.

**2. In a small laptop's window, the warning of burning is hidden.**

- Input: in a window of 1366 × 650, about what a browser leaves of a 1366 × 768 screen, open the first morning's house cone at $16. At once turn all burners to High, and look at 6:30 pm.
- Right answer: "It's about to burn!" can be read. The coupons' ticket says "It must all fit a laptop", and the owner had this same fault mended for phones. Before coupons, at 379cecc, 41 of the warning's 57 pixels of height showed in this window.
- What it did: two pixels show, and the rest is behind "Close early" until the panel is scrolled. The cone's red marks and smoke do show. At 1024 × 768 it's wholly hidden, as it was before coupons.

### For the owner to decide

These look deliberate, but can cost a player. The figures are for the house cone on the first night of the game whose seed is 1, with no swipes.

1. **Should someone who'd never have paid the price count as "Too late", and cost a star?** No regular pays $11 here. At $11, staying open until 2 am leaves all 42 "Too pricey", and their stars at 3. Closing at 12:30 am makes six of them "Too late", and their stars fall to 2. The question before closing mentions only the meat. Running out does the same, which README.md doesn't say: at $16 on High, 31 concertgoers and 11 regulars are "Too late", and both crowds lose a star.
2. **Should a coupon that's offered and not used cost a star?** Someone who'd get one but won't wait counts as "Too slow", where with the switch off they're "Too pricey" and left out. At $10 on Low, the office workers go to 4 stars with the switch off, with 14 tips and 9 too slow. With it on they stay at 3, with 20 tips and 16 too slow. "How to play" doesn't mention this.
