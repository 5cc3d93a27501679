# Wealth on the Hoof

A game for the browser. You lead a herding family through three generations and eighteen winters.
Its whole fortune is horses, sheep and goats, and one dzud can kill most of them.

- **In spring,** visit neighbors to place animals with them for a share of the young, to fetch
  animals home, or to give some away. Answer pleas, ask for help, and pick a summer pasture.
- **In autumn,** read the signs, pick a winter camp, and sell animals for hay and pens. The page
  shows what each kind of winter would cost you at home.
- **In winter,** the map shows where the storm fell, and what it did to every herd.

A chart compares you with a cousin who makes your camps under the same sky, and deals with nobody.
Press a year on it to see that winter again. The game is saved in the browser, and the same steppe
number always brings the same weather.

It's written in Stet, whose pages are experimental. It has only been tried in Chromium.

    stet run --watch    # serves it at http://127.0.0.1:8080, and needs Node 22.15 or later
    stet test           # runs the tests
    stet prove          # proves the claims
    stet release        # writes the site to site/dist

## The rules, and how they're kept

The proofs are about the functions in site/src/rules, for calls that return. They say nothing about
herds so large that their sums overflow, and a move of over a million of a kind is refused.

**Every animal has one owner and one keeper.** An animal exists only in a herd, which is one owner
and one keeper.
- Proved: the herds always add up to the animals that have been added to the register, less those
  that have been removed.
- Proved: placing or fetching animals leaves the family owning just what it did. A gift, help or
  taking in a neighbor's animals moves just those animals, between just those two herds. A gift
  is accepted just when it's spring and the family would still have 20 sheep's worth at home. If any
  of these is refused, nothing changes.
- Proved: the fair sells only the family's own animals at home.
- Only tested: which proposals other than gifts are accepted, what's eaten, what neighbors sell, the
  return of boarded animals, and the totals for each owner and keeper.

**Offspring are divided in whole animals, as agreed.**
- Proved: for each kind, the owner's and the keeper's young add up to those born, and the keeper's
  are the whole number nearest to their share. A tie goes to the keeper. The share is the one on
  record with that neighbor, or half for animals that the family keeps, and each part is added to
  the right herd.
- Only tested: how many are born, and that each share is the fraction that its name says.

**Neighbors help according to past dealings and what they can spare.**
- Proved: help comes from the neighbor's own herd. It's worth no more than their goodwill or the
  family's need, and leaves them at least 70 sheep's worth. It falls short of the least of those
  limits by less than a horse's worth, and in spring it's given whenever it comes to anything.
- Proved: a gift, a share of young or keeping their animals never lowers goodwill, and taking help
  or ignoring a plea never raises it.
- Only tested: how many points each dealing is worth, and how the family's need is worked out.

**Only a neighbor who is short asks for help.** They ask for what their own herd falls short of 70
by when the spring opens, from 6 to 20. Animals that they fetched from the family that spring count
toward it, and those that the family still keeps don't. Nobody asks a family whose fortune is 70 or
less.
- Proved: each spring opens with just those pleas, and no series of moves leaves a neighbor asking
  while their own herd is worth 70 or more. Adding up the family's fortune is only tested.

**A plea can be answered whenever the family can give anything.** It offers the gift that was asked
for, in the mix of the herd at home, or else as much as leaves 20 there.
- Proved: that gift is allowed whenever any gift would be. If the family can afford the plea, the
  gift is worth no more than the plea, and falls short by less than a horse's worth. If it can't,
  the gift is all that it has over 20.
- Only tested: the gift's mix, and that the plea names it and its button gives it.

**Every thaw counts, including the last.** Its shares of young, and a winter of keeping a neighbor's
animals, go into goodwill, past dealings and the ending. The last thaw's stand under year 18. The end
brings no heir, wedding, plea or offer.
- Only tested: this, and that each of the ending's sums is the total of the whole game.

**Herds in the same valley always face the same weather.**
- Proved: every herd goes through the winter of its keeper's valley, whoever owns it, and loses
  what that winter takes under that keeper's care.
- Only tested: that a valley's flocks share its summer grass, that far valleys seldom share a
  storm, and that no storm ices all six.

**Horses break the crust for smaller stock.**
- Proved: more horses, hay, pens or fat never raises the share of any kind that dies. With a horse
  for every seven, a smaller share of sheep and of goats dies than with none, in a hard winter or a
  white dzud. That holds in an iron dzud too, unless 92% die even with the horses. Hay for all rules
  that out for sheep. For goats it takes hay for all, and either pens for all or 42% fat.
- Only tested: the sizes of the losses, and that the autumn's forecast matches them.

All that the page shows is only tested, by page tests that read its figures back. So is the balance:
over a hundred steppes, a simple player who deals with neighbors typically ends at least half as
rich again as one who goes it alone. On any one steppe, the cousin may still win.

## Choices where the brief is silent

- Animals are only placed or fetched in spring, before the signs can be read. So placing is
  insurance, and not a way to dodge a storm that's in sight.
- Silver can't be saved. What a sale doesn't spend is taken in hay, so wealth stays on the hoof.
- A flock at home that's worth more than 150 gets thin. Without that, going it alone paid best.
- A save is a seed and a list of moves, and is played again to load it. So a change to the rules'
  numbers changes the games that people have saved. A saved move that the rules now refuse is
  skipped.

## The code

In site/src, rules/ has the game, with no vars or views, and session.stet has the page's state. The
views are in map/, panels/, neighbors/ and records/.

The page ends just below the records or the season's panel, whichever is lower, in any window.

The page uses Stet's look, dialog, tabs, toasts, tooltips, icons, data_table and zoomable. It leaves
out extra/undo, since undoing a dealing only has to drop the last saved move, and that also works
after a reload. It leaves out extra/panes, since the map has a fixed shape and nothing gains by
being resized, and shortcuts, since each season has one main button. The page is always light,
since the map's colors tell the season.
