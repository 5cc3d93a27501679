// The numbers that the chart, the tables and the ending are drawn from.
import fields
import ../rules/births { share_for }
import ../rules/cousin { cousins_fortunes }
import ../rules/flocks { Birth }
import ../rules/game { Game }
import ../rules/land { Household }
import ../rules/register { Herd, home }
import ../rules/repute { NameChange, repute_at }
import ../rules/stock { Stock }
import ../rules/weather { Winter, sky_of }

// One year of the family's story. The amounts are worths, and the fortunes are from after the thaw.
pub data Annal {
  year: Int,
  pasture: Text,
  camp: Text,
  winter: Winter,
  lost: Int,
  born: Int,
  at_home: Int,
  fortune: Int,
  cousin: Int,
}

pub Annal is fields.Fields

pub fn annals_of(game: Game) -> List<Annal> {
  cousins = cousins_fortunes(game.seed, game.past)
  game.past.map(year => Annal {
    year: year.number,
    pasture: year.pasture.title,
    camp: year.camp.title,
    winter: sky_of(game.seed, year.number).over(year.camp).winter,
    lost: year.tolls.filter(toll => toll.herd.owner == :family).sum(toll => toll.lost.worth()),
    born: year.births.sum(birth => our_part(birth).worth()),
    at_home: year.register.stock(home).worth() + year.sent_home.values().sum(it => it.worth()),
    fortune: year.register.owned_by(:family).worth(),
    cousin: cousins[year.number - 1],
  })
}

// The family's part of a herd's young, as its owner or as its keeper.
pub fn our_part(birth: Birth) -> Stock {
  if birth.herd.owner == :family { return birth.young.to_owner }
  if birth.herd.keeper == :family { birth.young.to_keeper } else { Stock {} }
}

// The latest comes first. These include this year's, which isn't yet among the annals.
pub fn title_changes(game: Game) -> List<NameChange> {
  game.name_changes.filter(it => repute_at(it.from) != repute_at(it.to)).reversed()
}

// The top of the chart's scale, which is a round number that everything fits under.
pub fn scale_for(annals: [Annal]) -> Int {
  highest = annals.map(it => max(it.fortune + it.lost, it.cousin)).max() else 0
  max(highest.ceil_div(100), 2) * 100
}

// A line of the herd book.
pub data Entry {
  owner: Text,
  keeper: Text,
  valley: Text,
  horses: Int,
  sheep: Int,
  goats: Int,
  share: Text,
}

pub Entry is fields.Fields

// Every herd on the steppe, with those that the family owns or keeps first.
pub fn herd_book(game: Game) -> List<Entry> {
  herds = game.register.herds().sorted_by(it => (it.owner != :family, it.keeper != :family))
  herds.map(herd => entry_for(game, herd))
}

fn entry_for(game: Game, herd: Herd) -> Entry {
  animals = game.register.stock(herd)
  Entry {
    owner: name_of(herd.owner),
    keeper: name_of(herd.keeper),
    valley: herd.keeper.valley(game.camp).title,
    horses: animals.horses,
    sheep: animals.sheep,
    goats: animals.goats,
    share: if herd.owner == herd.keeper { "all" } else { share_for(game.ties, herd).title },
  }
}

fn name_of(household: Household) -> Str {
  match household {
    :family => "You"
    :neighbor(neighbor) => neighbor.title
  }
}
