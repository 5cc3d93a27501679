# Reviews

## 2027-01-09, after "Thin a crowded flock in one press"

**No bug found.**

### What I tried

All of it was on the served page, in Chromium.

- 131 whole games of random play, with each figure read off the page and compared with the README's
  rules, worked out separately. That covered shares of young, room, need, pleas, help, the name, the
  forecasts of fat and losses, Undo and the ending's sums. They had 278 presses of "Send the extra to
  your keepers", each compared with its note. Nothing disagreed, and nothing panicked.
- Double clicks on the press, Ask, the handshake and each season's button. Blank, fractional, negative
  and huge numbers at the fair, and odd steppe numbers. The map when zoomed, and a phone's screen.
- Two tabs, one of them frozen or partway through a visit or a trade. Undo after a reload. Starting
  over during the retelling, both canceled and confirmed.
- Full storage (the page says so, and saves every move once there's room), a forged press, and a save
  of over 2,000 moves, which opens in about half a second.

### For the owner to decide

These are gaps that the README or the tests already allow, worst first.

1. **A save that can't be read looks like no save at all.** Add a move that this release doesn't know
   to a game in year 9. The welcome screen opens with no warning, and Begin replaces the game. Its text
   is copied to the key `wealth-on-the-hoof.unread`, but the page can't bring it back. Going back to a
   release from before the button would do this to every game with a press in it. Should the page warn?
2. **A save that today's rules refuse in part opens as a different game, without a word.** On steppe 14,
   summer at Larch Vale and winter at Crane Lake twice, with no dealings. Add a saved move that places
   40 sheep with Dorj for half, as was allowed before the name. The game opens with none placed, and
   Undo is offered but changes nothing on the screen. Should the player be told?
3. **The crowded note doesn't say why a keeper is passed over.** On steppe 4, place 5 sheep with Saran
   for a third. Summer at Crane Lake and winter at Larch Vale twice, with no trade. The flock is worth
   171, and Saran keeps 7 with room for 40, but there's no button, since Saran is now 8 days away and
   wants half. Only the guide explains it. Agreeing to half brings the button. Should the note say so?
4. **Ice can take all of a tiny herd,** though "horses save some stock from any ice". On steppe 14,
   place 3 sheep with Tuya, whose flock has horses, and play to the first winter. All 3 die, since the
   92% is applied before rounding to whole animals. Should one always survive?
