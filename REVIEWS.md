# Reviews

## 2027-01-09, after "Thin a crowded flock in one press"

**No bug found.**

### What I tried

All of it was on the served page, in Chromium.

- 131 whole games of random play, with each figure read off the page and compared with the README's
  rules, worked out separately. That covered shares of young, room, need, pleas, help, the name, the
  forecasts of fat and losses, Undo and the ending's sums. They had 278 presses of "Send the extra to
  your keepers", each compared with its note. Nothing disagreed, and nothing panicked.
- Double clicks on the press, Ask, the handshake and each season's button. Blank, fractional, negative
  and huge numbers at the fair, and odd steppe numbers. The map when zoomed, and a phone's screen.
- Two tabs, one of them frozen or partway through a visit or a trade. Undo after a reload. Starting
  over during the retelling, both canceled and confirmed.
- Full storage (the page says so, and saves every move once there's room), a forged press, and a save
  of over 2,000 moves, which opens in about half a second.

### For the owner to decide

These are gaps that the README or the tests already allow, worst first.

1. **A save that can't be read looks like no save at all.** Add a move that this release doesn't know
   to a game in year 9. The welcome screen opens with no warning, and Begin replaces the game. Its text
   is copied to the key `wealth-on-the-hoof.unread`, but the page can't bring it back. Going back to a
   release from before the button would do this to every game with a press in it. Should the page warn?
2. **A save that today's rules refuse in part opens as a different game, without a word.** On steppe 14,
   summer at Larch Vale and winter at Crane Lake twice, with no dealings. Add a saved move that places
   40 sheep with Dorj for half, as was allowed before the name. The game opens with none placed, and
   Undo is offered but changes nothing on the screen. Should the player be told?
3. **The crowded note doesn't say why a keeper is passed over.** On steppe 4, place 5 sheep with Saran
   for a third. Summer at Crane Lake and winter at Larch Vale twice, with no trade. The flock is worth
   171, and Saran keeps 7 with room for 40, but there's no button, since Saran is now 8 days away and
   wants half. Only the guide explains it. Agreeing to half brings the button. Should the note say so?
4. **Ice can take all of a tiny herd,** though "horses save some stock from any ice". On steppe 14,
   place 3 sheep with Tuya, whose flock has horses, and play to the first winter. All 3 die, since the
   92% is applied before rounding to whole animals. Should one always survive?

## 2027-01-09, a second look

**One small bug found,** in the keyboard's focus. I found none in the rules or their sums.

### What I tried

I looked where the review above didn't, in Chromium, on the site that `stet release` builds.

- The records: the chart, the herd book and the chronicle, and sorting their tables. In three whole
  games, each of the 18 recalled winters matched the map as it was in that winter.
- The keyboard alone, touch, dark mode, high contrast, short and narrow windows, and sliders that are
  dragged out of their dialog.
- Typing at the fair and then pressing something else, and selling every animal.
- Coming back by the Back button after another tab has played, blocked storage, and a browser that's
  closed or killed.
- The balance, on 900 steppes that the tests don't use. In each hundred, dealing with neighbors
  typically ended at least 1.8 times as rich as going it alone, and answering pleas at least 1.4 times
  as rich as ignoring them. So both promises hold there too.

### The bug

1. **On a zoomed map, the keyboard's focus goes out of sight.**
   - Input: begin on steppe 14, in a window of 1366 by 768. Press the map's "Zoom in" twice, and then
     Shift+Tab until the focus is on Larch Vale, which takes ten presses.
   - Right answer: the focused valley can be seen, with its ring. README.md has it as settled that
     "every valley on the map shows the keyboard's focus".
   - What it did: the map stayed on its middle. At Red Cliffs, Larch Vale and all six gers, which are
     eight of the ten stops, nothing on the screen showed the focus. The arrow keys and 0 didn't move
     the map from Larch Vale, and Enter chose it unseen. After just one "Zoom in", the gers of Dorj, Tuya
     and Oyuna are already out of sight.

### For the owner to decide

Worst first.

1. **A slip in typing at the fair can go into the winter unseen, and can't be undone.** On steppe 14,
   summer at Larch Vale and choose Red Cliffs. Click just left of the 0 in "Sell sheep" and type 5, which
   makes 50. The forecast doesn't change yet. Press "Winter at Red Cliffs", and all 45 sheep are sold, with
   no word that the number was cut. With "2o" for 20, the winter comes with nothing sold and no hay, and
   "This isn't valid" is only seen afterward. Should the press stop when an entry is cut or refused?
2. **A browser that's killed loses the latest moves,** though "a saved game isn't lost". I played three
   quick years and killed Chromium, and the game opened in year 1, with no warning. Closing it normally
   lost nothing. Stet's guide says that up to a minute can go this way. Is that acceptable?
3. **The spring says "The family will eat 8 sheep's worth" when it will eat 12.** On steppe 14, place 40
   sheep with Dorj, and 3 sheep and 30 goats with Oyuna. Setting out takes the fortune from 120 to 108,
   since a horse is eaten too. README.md allows 8 to 12. Should the page give the real figure?
4. **Some screens hide part of the page.** Which of these matter?
   - At 683 by 384, which is a laptop zoomed to 200%, Tab reaches the first two pasture tiles of a new game
     while they're wholly behind the panel's footer.
   - At 915 by 330, a large phone on its side, a spring with a plea scrolls in a strip about 100 pixels high.
   - On an upright phone, pressing a year on the chart changes a map that's a whole screen above it.
   - In high contrast, the chart has no bars, so its only line is the cousin's.
