# Wealth on the Hoof

A game for the browser. You lead a herding family through three generations and eighteen winters.
Its whole fortune is horses, sheep and goats, and one dzud can kill most of them.

- **In spring,** visit neighbors to place animals with them for a share of the young, to fetch
  animals home, or to give some away. Answer pleas, ask for help, and pick a summer pasture.
- **In autumn,** read the signs, pick a winter camp, and sell animals for hay and pens. The page
  shows what each kind of winter would cost you at home.
- **In winter,** the map shows where the storm fell, and what it did to every herd.

A chart compares you with a cousin who makes your camps under the same sky, and deals with nobody.
Press a year on it to see that winter again. The game is saved in the browser, and the same steppe
number always brings the same weather.

It's written in Stet, whose pages are experimental. It has only been tried in Chromium.

    stet run --watch    # serves it at http://127.0.0.1:8080, and needs Node 22.15 or later
    stet test           # runs the tests, and with --scripts also crashes a browser
    stet prove          # proves the claims
    stet release        # writes the site to site/dist

## The family's name

Word travels. The name is a number from −60 to 60, which starts at 0.

- A gift raises it at once, by the part that counts double toward a plea.
- Setting out lowers it by all that open pleas still ask for, but by no more than the family's fortune
  is over 70. That's before the year's meat, and placed animals count.
- Each heir starts with half of it, rounded toward 0.

It acts on all six neighbors, on top of their own goodwill.

| | Tight-fisted, −20 or less | Fair | Open-handed, 20 or more |
|-|-|-|-|
| The room of a stranger, a friend and a sworn neighbor | 20, 30, 40 | 40, 60, 80 | 60, 90, 120 |
| The least share that they take | a step larger, up to half | by their goodwill and distance | a step smaller, down to a sixth |
| Help may restore this much of what went into the winter | half | three quarters | all |

Room and the least share follow the name at once, but terms that were agreed stand until they're made
anew. Need is set at the thaw, and can always bring the fortune up to 100.

**Keepers send home what they have no room for.** At each thaw but the last, a keeper keeps as much of
the family's herd as fits, in the same mix, as near as whole animals allow. The rest comes home, which
earns and costs no goodwill. This and need are worked out after the young are divided and remembered,
and after any heir and wedding. If room shrinks at another time, the herd stays until the thaw, and
can't be enlarged. Animals that the family keeps for others aren't affected.

A tight-fisted family that endures with 300 or more ends as "Rich, and alone".

## Thinning a crowded flock

The spring's note that the flock is too large has a button, "Send the extra to your keepers". It places
what the flock is worth over 150, or as much of that as it can, and the note says first who would get what.

- The animals go to neighbors who already keep some of the family's. The most days' ride from the camp
  comes first, and ties go in the order in which the neighbors are listed.
- Each in turn gets as much as they can take of what's still over, in the mix of the herd then at home,
  rounded as "Fill with a mix" rounds it.
- No share changes, and nor do goodwill, pleas or the name. So a keeper who now wants a larger share than
  was agreed gets none, just as they'd refuse more on a visit.
- Animals that the family keeps for others count toward the flock, but only its own are sent, and 20 of
  its own always stay.
- If it would place nothing, there's no button. One Undo takes the whole press back.

## Typing at the fair

The silver and the forecast follow a number as it's typed, and an empty field counts as 0. The family
can sell as many as it has at home, and buy or build 99 of anything. While a field holds anything else
but a whole number within those limits, the page names that field and its limits, there's no forecast,
and the winter can't be started. A typed number is never cut to fit, so that field's − and +, and "Sell
enough for hay", wait until it's corrected. If another tab has played on meanwhile, the winter's button
is refused, and the page is brought up to date.

## Saving

Each move, Undo and fresh start is saved at once, and outlasts a crash of the browser once it's two
seconds old. These limits are left:

- A crash can take what was done in its last moment, or more if the disk is full or has stalled.
- After a crash the page may open on an older state, usually for under a tenth of a second, before the
  latest comes back. Anything that's done in that moment is dropped.
- A browser that blocks or clears the site's storage, or a private window that's closed, keeps nothing.
- A game from a release that didn't yet outlast a crash opens where it was, and is saved in a new place
  from its next change. Its old copy is left alone and is never opened here again. So such a release, even
  in a tab that was left open, still has the game as it was, and what's played there doesn't carry over.

If a save can't be read, such as one from a later release, the welcome screen says so, and Begin asks
first. Until the player agrees, that save stays just as it is, so a version that can read it still opens it.

## The keyboard on a zoomed map

When the keyboard reaches a valley or a ger, the map moves just far enough to show it with its mark, and
zooms out if it wouldn't fit. A click doesn't move the map. If the wheel or a finger moves the map while
the keyboard is on a valley or a ger, the focus goes to the map's frame, where the arrow keys work.

## What the owner has settled

- **The last thaw can ruin a family.** It counts what each neighbor would give by the usual rule. If
  that and the fortune come to less than 20, the ending is the road to town. Otherwise the family
  endures, and the story says so if it needed the help. No animal moves, and no sum includes it.
- **A summer's sale leaves a neighbor 70.** They sell two thirds of any kind that they have more of
  than usual, or as much of that as they have over 70, in the same mix.
- **Horses save some stock from any ice.** A winter takes at most 92% of sheep and goats, less a
  point for each whole sixth of them that their keeper's horses lead, down to 86%.
- **A plea lasts until it's met,** or until that neighbor's own herd reaches 70. A gift counts double
  as far as it's still asked for. Setting out costs 15 goodwill times the part that's unmet, rounded
  up.
- **Every valley on the map shows the keyboard's focus,** and the chosen one still looks chosen.
- **Answering pleas pays** is a promise for a player who takes the help that's offered.
- **"Rich, and alone"** may stand above a list of friends.

## The rules, and how they're kept

The proofs are about the functions in site/src/rules, for calls that return. They don't rule out a
panic, and say nothing about herds so large that their sums overflow. A move of over a million of a
kind is refused.

It's proved that a move is refused only by its own rule, and then changes nothing. Otherwise it's made
with the neighbor, the animals and the valley that it names. Whatever moves a save holds, it opens as
a game in which the rules below apply.

Three things that many of those rules rest on are only tested: that each button makes the move that
it describes, that a game's moves are saved and played again just as they were made, and how many
days' ride apart the valleys are.

**Every animal has one owner and one keeper.** An animal exists only in a herd, which is one owner
and one keeper.
- Proved: for each kind, the herds add up to the animals that have been added to the register, less
  those that have been removed. What a household owns, and what it keeps, are the sums of its herds.
- Proved: placing or fetching animals leaves the family owning just what it did. A gift, help or
  taking in a neighbor's animals moves just those animals, between just those two herds.
- Proved: animals in another's keeping are never eaten, sold or given away, by any move. They leave
  only by dying in winter, by being fetched, by being sent home at a thaw for want of room, or by
  going home when their boarding ends.
- Proved: the family eats and sells only its own animals at home. It eats 8 to 12 sheep's worth, and
  horses last. Neighbors sell two thirds of what they own beyond their usual herd. If that would take
  them below 70, they sell as much of it as whole animals allow without doing so.
- Proved: boarded animals all go home at the thaw of the agreed year, within three winters, or when
  the family leaves the steppe. However the game ends, none are left.
- Proved: in spring, placed animals can always be fetched. More animals or new terms are accepted
  just when the family has the animals, the share is enough, and a larger herd has room and leaves 20
  sheep's worth at home. A gift is accepted just when it's spring and it leaves 20 too.
- Only tested: the least share that each neighbor takes from a fair family, who asks to have which
  animals kept, the mix of a sale that stops at 70, and that the spring's figure for meat is what's eaten.

**The name follows what the family does about pleas.**
- Proved: it rises only by what's given toward a plea, falls only by what's left unmet, and otherwise
  changes only with an heir, each by just the amount above. Splitting a gift to one neighbor in two
  never earns a better name.
- Proved: a keeper's room is the one in the table, and the name moves their least share by just one
  step. Each spring opens with the need that the table gives, which can bring the fortune up to 100.
- Only tested: the record of its changes, which the news and the chronicle are drawn from.

**No spring opens with a keeper over their room.**
- Proved: after each thaw but the last, every keeper is within the room that they have as the spring
  opens, and no part of the herd that's worth more would have fitted. The last thaw sends nothing home.
- Proved: the animals that are filed as sent home are just those that moved. That changes neither what
  anyone owns nor anyone's goodwill.
- Only tested: the mix of what's kept.

**The press places just what the note said, and never takes the flock below 150.**
- Proved: a press lists who gets which animals. It's accepted just when it's spring, and that list is
  up to date and not empty. Just those animals leave home for those keepers, and nothing else changes.
- Proved: it leaves a flock of at least 150, with 20 of the family's own. Animals only go to neighbors
  who keep some already, and who would have taken them on a visit for the agreed share.
- Proved: within those limits, no animal that's left at home could have gone too. A keeper only gets
  any once each earlier one who would take more has no room left for a horse.
- Proved: after a press, Undo drops the last saved move and no other.
- Only tested: the mix, when the note and its button appear, that the note's words match the press's
  list, and that one Undo takes the whole press back, after a reload too.

**Offspring are divided in whole animals, as agreed.**
- Proved: a whole thaw changes each herd by just its agreed share of each kind's young, apart from
  boarded animals that go home and those that keepers send home. The keeper's part is the whole number
  nearest to a sixth, a quarter, a third or half, and joins the keeper's own herd. A tie goes to the
  keeper, and the rest join their mothers' herd.
- Proved: the share is the one last agreed with that neighbor, since no other move changes it, or
  half for animals that the family keeps.
- Proved: every herd bears, once, by the animals that it has left, its keeper's winter and its
  keeper's fat. The births that are filed for the year are divided in the same way.
- Only tested: the rates of birth.

**Neighbors help according to past dealings and what they can spare.**
- Proved: help comes from the neighbor's own herd. It's worth no more than their goodwill or the
  family's need, and leaves them at least 70 sheep's worth. It falls short of the least of those
  limits by less than a horse's worth, and in spring it's given whenever it comes to anything.
- Proved: only a winter takes a neighbor's own herd below 70, or further below. So their offer of
  animals to keep lapses if they've since given too much help.
- Proved: each sheep's worth of help uses up a point of need, and one of that neighbor's goodwill.
  Until the next thaw, no move renews need, and only a gift to that neighbor wins back goodwill.
- Proved: a gift is remembered by the neighbor who got it, and by nobody else. So are help that was
  taken and a plea that was left unmet. No move erases or rewrites a dealing.
- Proved: goodwill is the points of those dealings, in their order, kept from 0 to 100. A gift, a
  share of young or keeping their animals never lowers it, and taking help or leaving a plea unmet
  never raises it.
- Only tested: whom an heir marries, and whose goodwill an heir has to earn again.

**Only a neighbor who is short asks for help.** They ask for what their own herd falls short of 70
by when the spring opens, from 6 to 20. Animals that they fetched from the family that spring count
toward it, and those that the family still keeps don't. Nobody asks a family whose fortune is 70 or
less.
- Proved: each spring opens with just those pleas, and no series of moves leaves a neighbor asking
  while their own herd is worth 70 or more.

**A plea lasts until it's met.**
- Proved: a gift lowers it by its worth, and ends it just when nothing is left or the neighbor has 70.
  A gift earns its worth, and as much again as was still asked for, up to a goodwill of 100.
- Proved: however gifts are split, they never earn double for more than was asked.
- Proved: setting out costs 15 goodwill times the part that's unmet, rounded up, as far as there's
  any to lose.

**A plea can be answered whenever the family can give anything.** It offers a gift that meets the
plea, in the mix of the herd at home, or else as much as leaves 20 there.
- Proved: that gift is allowed whenever any gift would be. If any gift that's allowed would meet the
  plea, this one does, and is worth no more than any other that would. Otherwise it's all that the
  family has over 20.
- Only tested: the gift's mix, and that the plea names it and its button gives it.

**Every thaw counts, including the last.** Its shares of young, and a winter of keeping a neighbor's
animals, go into goodwill, past dealings and the ending. The last thaw's stand under year 18. The end
brings no heir, wedding, plea or offer.
- Proved: each thaw, including the last, adds those dealings. The only others that it can add are an
  heir's, as years 7 and 13 open.
- Proved: the last thaw ruins the family just when its fortune and the help that's counted come to
  less than 20. A neighbor counts for no more than their goodwill, or what they have over 70. They
  count for less only if they're short of sheep and goats, and by less than a horse's worth. No
  animal moves for it.
- Only tested: just how such a neighbor's horses round, that the end brings no offer, and that each of
  its sums is the total of the whole game.

**Herds in the same valley always face the same weather.**
- Proved: after the fair, every herd in the register loses just what the winter of its keeper's
  valley takes, whoever owns it. The tolls report just those losses, once for each herd.
- Proved: the care that it gets is its own keeper's. That's their hay, pens and fat, and the horses
  of all the herds that they keep.
- Proved: no move changes a year's weather, and a season can't be undone. The family's flock gets as
  fat as that of the neighbor whose valley it summers in, less what it loses by being too large.
- Only tested: how fat a valley's grass makes them, how much fat a flock loses by being over 150, that
  far valleys seldom share a storm, and that no storm ices all six.

**Horses break the crust for smaller stock.**
- Proved: more horses, hay, pens or fat never raises the share of any kind that dies. With a horse
  for every 21 sheep and goats, a smaller share of each dies than with none, in every winter but a
  mild one.
- Proved: the share of sheep or goats that dies is at most 92%, less a point for each whole sixth of
  them that horses lead. Ice takes just that share from a flock with no hay or pens.
- Proved: each kind loses its own share, to the nearest whole animal. So in a small herd, a smaller
  share may be the same number, and ice can kill all of a few sheep or goats, even with horses.
- Only tested: the sizes of those shares, that the autumn's forecast matches them, and that a visit
  counts the flock that a neighbor will have after their summer's sales.

**A winter starts only with the trade that the fair's fields, silver and forecast all showed.**
- Proved: the fields make a trade just when each reads as a number within its limits, and the trade has
  just those numbers. The fields that are listed as slips are just the others.
- Only tested: how a field's text is read as a number, and that the silver, the forecast and the winter's
  button all use that trade.

**A saved game, readable or not, is only replaced or erased once the player has agreed.**
- Proved: starting over, or beginning in place of a save that can't be read, only happens after the player
  has confirmed. The page has just one other way to write a save, which is `change_save`.
- Only tested: that `change_save` leaves an unreadable save as it is, and that beginning a game doesn't
  replace one that can be read.

**A saved game isn't lost.**
- Only tested: that a game outlasts a crash, for which site/test/crash.mjs kills a real Chromium, and
  that one from an earlier release opens, goes on being saved, and stays gone after starting over.
- Only tested: that a save keeps its years and camps when the rules refuse some of its moves. It stops
  early if that leaves the family with less than 20, even with all the help that it can get.

**Whatever has the keyboard's focus on the map can be seen, at any zoom.**
- Only tested, in Chromium, in a laptop's window, a short one and a phone's. The outline that the map's
  frame gets, and zooming by the wheel, were only tried by hand.

All that the page shows is only tested, by page tests that read its figures back. So is the balance:
over a hundred steppes, a simple player who deals with neighbors typically ends at least half as
rich again as one who goes it alone. On any one steppe, the cousin may still win.

A simple player who takes the help that's offered typically ends at least a quarter richer by
answering pleas than by ignoring them. Much of a good name's worth is in that help, so one who only
asks when the family has less than 100 gains about a tenth.

## Choices where the brief is silent

- Animals are only placed or fetched in spring, before the signs can be read. So placing is
  insurance, and not a way to dodge a storm that's in sight.
- Silver can't be saved. What a sale doesn't spend is taken in hay, so wealth stays on the hoof.
- A flock at home that's worth more than 150 gets thin. Without that, going it alone paid best.
- A save is a seed and a list of moves, and is played again to load it. So a change to the rules'
  numbers changes the games that people have saved, and a test of forty whole games is there to
  notice one. A saved dealing that the rules now refuse is skipped. A saved sale is cut to the
  animals that there are, and buys only hay if it no longer pays for the rest. A family that now has
  too little at home fetches herds, and then asks for help, until it can set out. If it had left the
  steppe and now has 20, its game opens in that spring and can go on.
- A plea's button offers what's still asked for, even if less would bring that neighbor to 70, since
  all of it counts double. Its card gives the whole cost of setting out, and says so if there's less
  goodwill than that to lose.
- A keeper who's short of room keeps as much worth as fits. Of the ways to do that, they take the one
  with the nearest part of horses, and then of goats. The chart counts what they send as at home.
- A plea's cost to the name is shown beside the button that sets out, and not on its card. The
  chronicle lists changes of title above its years, as soon as they happen.
- The crowded flock's note names the animals for one or two keepers, and for more it gives each one's
  worth, to stay within two lines. A flock of 151 loses no fat, so it has no note and no button. If
  another tab has changed what would be sent, the press is refused and the note is brought up to date.
- The spring gives the meat that would be eaten from the herd that's at home now, and names any horses
  in it. With too little at home to set out, it says 8.
- "Sell enough for hay" changes nothing if no sale of sheep and goats would be enough.

## The code

In site/src, rules/ has the game, with no vars or views, and session.stet has the page's state. The
views are in map/, panels/, neighbors/ and records/. The claims about every move are on `play`, in
rules/saga.stet, and rules/proofs/ has lemmas.

The page ends just below the records or the season's panel, whichever is lower, in any window.

The page uses Stet's look, dialog, tabs, toasts, tooltips, icons, data_table and zoomable. It leaves
out extra/undo, since undoing a dealing only has to drop the last saved move, and that also works
after a reload. It leaves out extra/panes, since the map has a fixed shape and nothing gains by
being resized, and shortcuts, since each season has one main button. The page is always light,
since the map's colors tell the season.
