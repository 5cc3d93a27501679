# Wealth on the Hoof

This is a game for the browser. You lead a herding family through three generations and eighteen
winters. Its whole fortune is horses, sheep and goats, and one dzud, a winter of deep snow or ice,
can kill most of them. You try to end as rich as you can, and the best protection is to place
animals with distant neighbors and to earn their goodwill before you need it.

## Running it

It's written in Stet, and needs Node 22.15 or later.

    stet run --watch    # serves it at http://127.0.0.1:8080
    stet test           # runs the tests, and with --scripts also crashes a browser
    stet prove          # proves the claims
    stet release        # writes the site to site/dist

## Playing

In spring you deal with your six neighbors, and pick a summer pasture. In autumn you read the signs,
pick a winter camp and trade at the fair. In winter the map shows what the storm did to every herd.
Then the thaw brings the young, and the next spring.

Everything is counted in sheep's worth. A goat is worth 1 and a horse 5, and the family's first herd
is worth 120. Here is a first year:

1. Type 14 as the steppe number, and press "Begin". The same number always brings the same weather.
2. Press Larch Vale on the map, and then "Summer at Larch Vale".
3. Press Crane Lake. At the fair, sell 20 sheep, buy 1 horse and 2 goats, and build 1 pen. The 120
   silver that's left buys hay for 40. The page says that of your 99 sheep's worth you'd lose 0, 3,
   18 or 57, depending on the kind of winter.
4. Press "Winter at Crane Lake". The winter takes 1 sheep and 2 goats, and your fortune goes from 99
   to 96. The map shows your pen, and the ice at Red Cliffs, where you started.
5. Press "Wait for the thaw".

A chart compares you with a cousin who makes your camps under the same sky, and deals with nobody.
Press a year on it to see that winter again. "How to play" explains the rest in the game.

## The rules

### Herds

Every animal is in a *herd*, which has one owner and one keeper. The family's *fortune* is all that
it owns, wherever that's kept. A household's *flock* is all that it keeps, whoever owns it. Animals
in another's keeping are never eaten, sold or given away.

The family deals with its neighbors only in spring, before the signs can be read, so placing is
insurance and not a way to dodge a storm. It needs 20 of its own at home to set out, and can't give
or place animals that would leave it with less. Undo takes back the spring's latest dealing, even
after a reload, but never a season. A move of over a million of a kind is refused.

### Summer

The family's flock gets as fat as that of the neighbor whose valley it summers in, but a flock worth
over 150 gets thinner. Without that, dealing with nobody would pay best.

Setting out eats 8 to 12 sheep's worth of the family's own animals at home, and horses last. The
spring says how much, and names any horses. With too little at home to set out, it says 8.

Each neighbor sells two thirds of what they own of each kind beyond their usual herd. If that would
take them below 70, they sell as much of it as whole animals allow without doing so, in the same
mix.

### The fair

The family can sell as many of its own animals as it has at home, and buy or build 99 of anything.
Silver can't be saved, so what's left of a sale is taken in hay. "Sell enough for hay" changes
nothing if no sale of sheep and goats would be enough.

The silver and the forecast follow a number as it's typed, and an empty field counts as 0. Anything
but a whole number within the limits is a *slip*, and is never cut to fit. The page names that field
and its limits, and gives no forecast. The winter, that field's − and +, and "Sell enough for hay"
all wait until it's corrected.

### Winter

Herds in the same valley always face the same weather, and no move changes it. Far valleys seldom
share a storm, and no storm ices all six. A herd gets its keeper's care, which is their hay, pens
and fat, and the horses of their whole flock. More of those never makes a winter worse.

Horses break the crust for smaller stock. With a horse for every 21 sheep and goats, a smaller share
dies than with none, in every winter but a mild one. A winter takes at most 92% of the sheep or
goats, less a point for each whole sixth of them that horses lead, down to 86%. Ice takes just that
from a flock with no hay or pens. Each kind loses its own share to the nearest whole animal, so in a
small herd better care may save none, and ice can kill all of a few sheep or goats.

### Goodwill and heirs

*Goodwill* is how well a neighbor thinks of the family. It starts at 5, stays from 0 to 100, and is
the points of their past dealings, in order. A gift or a share of young earns a point for each
sheep's worth, and a winter of keeping their animals earns 5. A neighbor is a *stranger* below 25, a
*friend* from 25, and *sworn* from 60.

An heir takes over as years 7 and 13 open, and marries into the household of the best friend who
isn't yet kin, which earns 20. A tie goes to the neighbor who is listed first. Every neighbor who
isn't kin, and has dealt with the family, loses a quarter of their goodwill.

### Placing animals

A neighbor keeps the family's animals for a *share* of their young, which is a sixth, a quarter, a
third or half. The least that they take depends on their goodwill and their distance. Their *room*
is the most that they'll keep, which is 40 for a stranger, 60 for a friend and 80 if they're sworn.

Placed animals can always be fetched. More animals or new terms need a share that the keeper will
take, and a larger herd needs room. Terms that were agreed stand until they're made anew.

At each thaw every herd bears once, by its survivors, its keeper's winter and its keeper's fat. The
keeper's part of each kind is the whole number nearest to their share, and a tie goes to the keeper.
That part joins the keeper's own herd, and the rest stay with their mothers.

At each thaw but the last, a keeper keeps as much worth as fits their room and sends the rest home,
which earns and costs no goodwill. They keep the nearest part of horses, and then of goats. This and
need, below, are worked out after the young are divided and remembered, and after any heir and
wedding. If room shrinks at another time, the herd stays until the thaw. The chart counts what was
sent as at home.

### Topping up the keepers

From a flock of 152, which is the first to lose fat, the spring has a note that it's too large. Its
button, "Send the extra to your keepers", makes a *top-up*. That places what the flock is worth over
150, or as much of it as it can, and one Undo takes it all back.

The family's own animals go to neighbors who already keep some. The most days' ride from the camp
comes first, and ties go in the listed order. Each gets as much as they can take of what's still
over, in the mix of the herd then at home, rounded as "Fill with a mix" rounds it. Nothing else
changes, so a keeper who now wants a larger share than was agreed gets none.

The note says first who would get what. It names the animals for one or two keepers, and gives each
one's worth for more. If nothing would be placed, there's no button.

### Boarding

A neighbor may ask the family to keep some of their animals, for half of the young. The offer lapses
if they've since given so much help that it would leave them under 70. Room doesn't apply to these
animals. They all go back at the thaw of the agreed year, within three winters, or when the family
leaves the steppe.

### Help

*Need* is how much the family may ask for in a spring, and only a thaw renews it. It's what would
bring the fortune up to 100, or to three quarters of what went into the winter, if that's more.

A neighbor who is asked gives from their own herd. The limit is the least of their goodwill, the
family's need and what they have over 70, and they come within less than a horse's worth of it. Each
sheep's worth uses up a point of need and a point of their goodwill, which only a gift wins back
before the next thaw.

### Pleas

A neighbor whose own herd is under 70 as a spring opens makes a *plea* for the difference, but for
at least 6 and at most 20. Animals that have just gone back to them count toward their herd, and
those that the family still keeps don't. Nobody asks a family whose fortune is 70 or less.

A gift lowers the plea by its worth, and counts double as far as it's still asked for. The plea ends
when it's met, or when that neighbor's own herd reaches 70. Setting out before then costs 15
goodwill times the part that's unmet, rounded up. The plea's card gives that whole cost, and says so
if there's less goodwill to lose.

The card's button gives the smallest gift that meets the plea, in the mix of the herd at home, even
if less would bring that neighbor to 70. If the family can't afford that, it gives all that it can.

### The family's name

The *name* is what all six neighbors have heard of the family. It's a number that starts at 0, and
stays from −60 to 60. A gift raises it at once by the part that counts double. Setting out lowers it
by all that open pleas still ask for, but by no more than the fortune is over 70 before the year's
meat. Each heir starts with half of it, rounded toward 0.

The rules above are for a family whose title is *fair*. The other two titles change room and the
least share at once, and need at the next thaw.

| | Tight-fisted, at −20 or less | Open-handed, at 20 or more |
|-|-|-|
| The room of a stranger, a friend and a sworn neighbor | 20, 30, 40 | 60, 90, 120 |
| The least share that they take | a step larger, up to half | a step smaller, down to a sixth |
| What need restores, in place of three quarters | half | all |

What pleas would cost the name is shown beside the button that sets out. The chronicle lists changes
of title above its years, as soon as they happen.

### The end

A family whose fortune is under 20 in a spring can leave the steppe. Otherwise the game ends at the
eighteenth thaw. Its shares of young and its winter of boarding count like any others, under year
18, but it brings no heir, wedding, plea or offer.

That thaw counts the help that each neighbor would give to a family that needed it all. If that and
the fortune come to less than 20, the ending is the road to town. Otherwise the family endures, and
the story says so if it needed the help. No animal moves for it, and no sum includes it. A
tight-fisted family that endures with 300 or more ends as "Rich, and alone", even above a list of
friends.

### Saving

Each move, Undo and fresh start is saved in the browser at once, and outlasts a crash once it's two
seconds old. A saved game is only erased or replaced once the player has agreed. If it can't be
read, such as one from a later release, the welcome screen says so and Begin asks first. Until then
it stays as it is, so a version that can read it still opens it.

If another tab has played on, this one refuses to start a winter, or to make a top-up that's no
longer what its note said, and brings the page up to date.

A save is a seed and a list of moves, which are played again to load it. A saved dealing that the
rules now refuse is skipped. A saved sale is cut to the animals that there are, and buys only hay if
it no longer pays for the rest. A family that now has too little at home fetches herds, and then
asks for help, until it can set out. So a save keeps its years and camps, unless even that leaves
less than 20. A family that had left the steppe, and now has 20, opens in that spring and can go on.

### The page

Every valley shows the keyboard's focus, and the chosen one still looks chosen. When the keyboard
reaches a valley or a ger, a zoomed map moves just far enough to show it with its mark, and zooms
out if it wouldn't fit. A click doesn't move the map. If the wheel or a finger moves it while the
keyboard is on a valley or a ger, the focus goes to the map's frame, where the arrow keys work.

The page ends just below the records or the season's panel, whichever is lower, in any window. It's
always light, since the map's colors tell the season.

## Known limits

- Stet's pages are experimental, and the game has only been tried in Chromium.
- A crash can take what was done in its last moment, or more if the disk is full or has stalled. The
  page may then open on an older state, usually for under a tenth of a second, and drops anything
  that's done in that moment.
- A browser that blocks or clears the site's storage, or a private window that's closed, keeps
  nothing.
- A game from a release whose saves didn't outlast a crash opens where it was, and is saved in a new
  place from its next change. Its old copy is left alone and never opened here again. So that
  release, even in a tab that was left open, still has the game as it was, and what's played there
  doesn't carry over.
- A change to the rules' numbers changes the games that people have saved, and a test of forty whole
  games is there to notice one. The player isn't told that a saved move was skipped, and undoing
  that move changes nothing on the screen.
- The crowded flock's note doesn't say why a keeper is passed over.
- In a very short window, the panel scrolls in a narrow strip, and its footer can hide the pasture
  that has the focus. On an upright phone, the map is a screen above the chart that changes it. In
  high contrast, the chart has no bars.

## What is proved, and what is only tested

Apart from saving, these proofs are about the functions in site/src/rules, for calls that return.
They don't rule out a panic, and say nothing about herds so large that their sums overflow.

It's proved that a move is refused only by its own rule, and then changes nothing. Otherwise it's
made with the neighbor, the animals and the valley that it names. Whatever moves a save holds, it
opens as a game to which these proofs apply. They rest on three things that are only tested: that
each button makes the move that it describes, that moves are saved and played again just as they
were made, and how many days' ride apart the valleys are.

- **Herds.** It's proved that no animal is counted twice or goes missing, and that a dealing moves
  its animals and no others. Animals leave a keeper who doesn't own them only by dying, being
  fetched, being sent home or ending their boarding. Undo drops just the last saved move, and never
  a season.
- **Summer.** It's proved how much the family eats and the neighbors sell, and that flocks in one
  valley fatten alike. How fat they get, what a large flock loses, and the mix of a sale that stops
  at 70 are only tested.
- **The fair.** It's proved that the fields make a trade just when none holds a slip, that it has
  just their numbers, and that the slips are listed correctly. Reading a field's text as a number is
  only tested, and so is that the silver, the forecast and the winter all use that trade.
- **Winter.** It's proved that every herd loses, once, just what its keeper's valley and care take,
  and so are the rules for horses, care and rounding. The sizes of the other losses, the forecasts
  of the autumn and of a visit, and how far storms reach are only tested.
- **Goodwill.** It's proved to be the points of the dealings, which only that neighbor remembers and
  no move rewrites. Every thaw is proved to add its shares and its boarding, and nothing else but an
  heir's dealings. Whom an heir marries, and whose goodwill has to be earned again, are only tested.
- **Placing.** It's proved just when an agreement is accepted, that the young are divided in whole
  animals as last agreed, and that no spring opens with a keeper who is over their room or could
  have kept more. The least share for a fair name, the rates of birth and the mix that's kept are
  only tested.
- **Top-ups.** It's proved that one places just what it lists, leaves a flock of at least 150, and
  sends all that could go, to keepers who would have taken it on a visit. Nobody gets any while an
  earlier keeper who would take more has room for a horse. The mix, the note, its button and that
  one Undo takes it all back are only tested.
- **Boarding.** It's proved when an offer lapses, and that the animals go back on time, however the
  game ends. Who asks to have which animals kept is only tested.
- **Help.** The rules for need and help are proved, and so is that only a winter takes a neighbor's
  own herd below 70, or further below.
- **Pleas.** It's proved who pleads and for how much, that nobody with 70 is left asking, what a
  gift earns and what setting out costs. No splitting of gifts earns double for more than was asked.
  The button's gift is proved to be of the right worth, and allowed whenever any gift would be. Its
  mix is only tested.
- **The name.** Each change to it is proved, and so is the table. Splitting a gift in two never
  earns a better name. The record of its changes is only tested.
- **The end.** It's proved just when the last thaw ruins the family, but for how a neighbor's horses
  round. That rounding, the lack of an offer, and the ending's sums are only tested.
- **Saving.** It's proved that starting over, or beginning in place of a save that can't be read,
  only happens after the player has confirmed, and that `saving.change` is the only other way to
  write a save. That it never replaces a game, readable or not, is only tested, and so are the other
  rules of saving. For a crash, site/test/crash.mjs kills a real Chromium.

All that the page shows is only tested, by page tests that read it back. The map's focus is tested
in Chromium, in a laptop's window, a short one and a phone's. The outline that its frame gets, and
zooming by the wheel, were only tried by hand.

The balance is only tested too, over a hundred steppes. A simple player who deals with neighbors
typically ends at least half as rich again as one who doesn't, though the cousin may win on any one
steppe. One who takes the help that's offered typically ends at least a quarter richer by answering
pleas than by ignoring them. One who only asks when the family has less than 100 gains about a
tenth.

## The code

The code is in site/src, and each x.tests has the tests of x.stet.

- rules/ has the game, with no vars or views. Start at `play` in saga.stet, which every move goes
  through. The spring's moves are in dealings.stet, top_up.stet and boarding.stet, and the other
  seasons are in seasons.stet. Each step of thaw.stet has a file of its own, and proofs/ has lemmas.
- saving.stet stores the game, choices.stet holds what the player hasn't yet made into a move, and
  session.stet makes the moves.
- The views are in map/, panels/, neighbors/ and records/.
- The tests share four files. playing.tests drives the page. In rules/, openings.tests has runs of
  moves, players.tests has simple players, and setups.tests builds games by hand.

The page uses Stet's look, dialog, tabs, toasts, tooltips, icons, data_table and zoomable. It leaves
out extra/undo, since Undo only has to drop the last saved move. It leaves out extra/panes, since
the map has a fixed shape, and shortcuts, since each season has one main button.
