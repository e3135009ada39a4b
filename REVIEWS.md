# Reviews

The four bugs below have been mended. The owner has settled both questions: the counting stays as built, and the game tells the player of it.

## 2027-01-08, at 183c0b9

Two bugs, neither in the rules of trade. All of this was seen in the built page, in Chromium.

### What I tried

- 24 whole nights with random cones, gear and stars, and random prices, burners, coupons, swipes and reloads, against a model written separately in Python. Each sale's time and price, the coupons, tips, grams, profit and stars all matched. The model took its passers-by from the game.
- Double clicks, a drag let go off the canvas, keys under each dialog, Undo at the widest cone, and 300 nights in the books.
- Two tabs, with one frozen or brought back by Back, and storage that's full, blocked, cleared or cut short.
- The morning, the night and the report at ten window sizes from 320 × 568 up, with one spit and with two.
- I didn't try sound, a screen reader, a real phone or another browser.

### Bugs, worst first

**1. Opening a second tab wipes out an open game whose save is damaged.**

- Input: have the page open on the morning of day 4, with $1,400. From outside, cut the saved text to its first 40 characters. Touch nothing in that tab, and open the page in a second one.
- Right answer: the first tab is still on day 4 with $1,400.00. README.md says of a refused save, "A game that's already open goes on with no notice", and that tab has the only good copy.
- What it did: the first tab changed to day 1 with $200.00, and said nothing. Only the second showed the notice. `game.unread` has just the 40 characters, so the game is lost. It needs a damaged save, so it should be rare.

**2. In a small laptop's window, the warning of burning is hidden.**

- Input: in a window of 1366 × 650, about what a browser leaves of a 1366 × 768 screen, open the first morning's house cone at $16. At once turn all burners to High, and look at 6:30 pm.
- Right answer: "It's about to burn!" can be read. The coupons' ticket says "It must all fit a laptop", and the owner had this same fault mended for phones. Before coupons, at 379cecc, 41 of the warning's 57 pixels of height showed in this window.
- What it did: two pixels show, and the rest is behind "Close early" until the panel is scrolled. The cone's red marks and smoke do show. At 1024 × 768 it's wholly hidden, as it was before coupons.

### For the owner to decide

These look deliberate, but can cost a player. The figures are for the house cone on the first night of the game whose seed is 1, with no swipes.

1. **Should someone who'd never have paid the price count as "Too late", and cost a star?** No regular pays $11 here. At $11, staying open until 2 am leaves all 42 "Too pricey", and their stars at 3. Closing at 12:30 am makes six of them "Too late", and their stars fall to 2. The question before closing mentions only the meat. Running out does the same, which README.md doesn't say: at $16 on High, 31 concertgoers and 11 regulars are "Too late", and both crowds lose a star.
2. **Should a coupon that's offered and not used cost a star?** Someone who'd get one but won't wait counts as "Too slow", where with the switch off they're "Too pricey" and left out. At $10 on Low, the office workers go to 4 stars with the switch off, with 14 tips and 9 too slow. With it on they stay at 3, with 20 tips and 16 too slow. "How to play" doesn't mention this.

## 2027-01-08, second review, at 7e3118b

Two more bugs, both in the layout on a phone, and none in the rules or the saves. They were seen in the built page, in Chromium with a phone's screen and touch emulated. The code hasn't changed since the review above, so its bugs and questions stand.

### What I tried

- A whole game in the release build, to the restaurant in 19 nights. The cash box and the winning totals matched the books. All 562 quoted waits that I caught in the save were exact, and no cone sold more than its "Makes up to".
- 50 saves made by playing five older builds, back to 390445f, in the morning, in mid-night and after closing. Each opened with its cash and no notice. The 30 open nights ended with the sales and cash that the old build gave, apart from tips where it had none.
- 1,250 random clicks, keys, reloads and drags, some with two fingers or with a key pressed in mid-drag. Nothing panicked, and the saved cash and grams always added up.
- Double taps and a held Enter on the buttons that spend money, the shortcuts with the focus on the slider or nowhere, sorting the books, and two spits at 4× on a slowed processor.
- Notes are started for sales, Mute stops them and survives a reload, and each control of the night has an accessible name. I didn't listen to the sound or a screen reader, or try a real phone or another browser.
- Playing on a phone from the morning on, without scrolling back to the top, and watching whether the controls stay put through a night.

### Bugs, worst first

Both use the house cone on the first morning of the game whose seed is 1.

**1. On a phone, the night opens with the cone out of sight, and the warning of burning can't be seen from there.**

- Input: on a 390 × 800 screen, set $16, scroll down to "Bet $157.68 and open", and tap it. Tap High for all burners, which is in view, and don't scroll.
- Right answer: at 6:30 pm, the cone and "It's about to burn!" can be seen. The ticket "Show a loss as a loss" (b6f5326) says of this screen, "The player must see both at once". Its case 8 holds, but only with the page at its top, and the button can't be reached from there.
- What it did: the page stays scrolled down by over 400 pixels, and the clock runs. The whole scene and the warning are above the screen, and the panel's place for advice goes blank, so nothing in view says that meat is burning. By 6:45 pm, 876 g have burnt. The player has to know to scroll back up after each bet. It's the same at 390 × 664, 360 × 640 and 844 × 390, where the night also opens with Pause out of sight.

**2. On a narrow phone, the controls jump in mid-night when the cash box gains a digit, so a tap turns the wrong burners.**

- Input: on a 360 × 800 screen, open at $8.50 and scroll to the top. At 6:46 pm the cash box goes from $99.32 to $108.82. Tap where the top burner's "Low" was a moment before.
- Right answer: only the top burner goes to Low. A sale shouldn't move the controls. The same ticket asks that they "mustn't move under a finger", though it says so of the warning.
- What it did: the top bar grew by a row, the cone and all the controls dropped 33 pixels, and the tap turned all three burners to Low. They also jumped as the cash box passed $1,000, at widths of 375 (days 6 and 13) and 320 (day 3). I saw no jump at 390 or wider. A real phone's fonts may change which widths do it.
