// Works out what the map shows, and where. The views only draw it.
import ../rules/flocks { Toll }
import ../rules/game { Game, Season, Year }
import ../rules/land { Household, Valley, households }
import ../rules/register { Herd }
import ../rules/stock { Count, Kind, Stock }
import ../rules/weather { Seed, Sky, sky_of }

// Each figure on the map stands for animals of about this worth.
pub const worth_a_figure = 10

pub data Grazing { herd: Herd, alive: Stock, lost: Stock = Stock {} }

// `grass` and `grazed`, which is last summer's pasture, are only shown in the spring.
pub data Scene {
  season: Season,
  sky: Sky,
  camp: Valley,
  herds: List<Grazing>,
  pens: Map<Valley, Count> = Map(),
  grass: Map<Valley, Count> = Map(),
  grazed: Valley? = none,
}

pub fn scene_of(game: Game) -> Scene {
  herds = if game.season == :winter {
    game.tolls.map(after_toll)
  } else {
    game.register.herds().map(herd => Grazing { herd, alive: game.register.stock(herd) })
  }

  grass = Map.of(Valley.all, valley => (valley, game.grass_in(valley)))
  Scene {
    season: game.season,
    sky: game.sky(),
    camp: game.camp,
    herds,
    pens: game.pens,
    grass,
    grazed: game.pasture,
  }
}

pub fn scene_of_past_winter(seed: Seed, year: Year) -> Scene {
  sky = sky_of(seed, year.number)
  Scene {
    season: :winter,
    sky,
    camp: year.camp,
    herds: year.tolls.map(after_toll),
    pens: year.pens,
  }
}

fn after_toll(toll: Toll) -> Grazing {
  Grazing { herd: toll.herd, alive: toll.left, lost: toll.lost }
}

// The worth of the family's animals that are alive in this keeper's flock.
pub fn Scene.ours_with(self, keeper: Household) -> Int {
  @herds.filter(it => it.herd == Herd { owner: :family, keeper }).sum(it => it.alive.worth())
}

pub data Point { x: F64, y: F64 }

// A neighbor's ger is on the left of its valley, and the family's is on the right.
pub fn Scene.ger_of(self, keeper: Household) -> Point {
  valley = keeper.valley(@camp)
  Point { x: F64(valley.x + (if keeper == :family { 58 } else { -58 })), y: F64(valley.y - 12) }
}

// An `id` stays with a figure from one scene to the next, so that it walks to its new place.
pub data Figure {
  key id: Text,
  kind: Kind,
  is_ours: Bool,
  is_lost: Bool,
  at: Point = Point { x: 0.0, y: 0.0 },
  scale: F64 = 1.0,
}

pub fn Scene.figures(self) -> List<Figure> { households.flat_map(keeper => @flock_of(keeper)) }

fn figure_count(animals: Stock, kind: Kind) -> Int {
  (animals.count(kind) * kind.worth).ceil_div(worth_a_figure)
}

fn Scene.flock_of(self, keeper: Household) -> List<Figure> {
  valley = keeper.valley(@camp)
  place = if keeper == :family { "home" } else { valley.name }
  kept = @herds.filter(it => it.herd.keeper == keeper).sorted_by(it => it.herd.owner == :family)

  var figures = List<Figure>()
  for grazing in kept {
    is_ours = grazing.herd.owner == :family
    for kind in Kind.all {
      for i in 0..figure_count(grazing.alive.plus(grazing.lost), kind) {
        id = "{place} {is_ours} {kind.name} {i}"
        is_lost = i >= figure_count(grazing.alive, kind)
        figures.push(Figure { id, kind, is_ours, is_lost })
      }
    }
  }

  // A neighbor's flock has the whole valley to spread over, until the family comes.
  (middle, reach) = if valley == @camp { (@ger_of(keeper).x, 52.0) } else { (F64(valley.x), 98.0) }
  spots = scatter(figures.size, Point { x: middle, y: F64(valley.y + 61) }, reach)
  scale = (reach / room_a_figure / F64(max(figures.size, 1))).sqrt().clamp(0.6, 1.0)
  for i, edit figure in figures { (figure.at, figure.scale) = (spots[i], scale) }
  figures
}

pub const golden_angle = 2.39996
const flock_depth = 33.0

// In a crowd, figures shrink until each has this much of the flock's reach.
const room_a_figure = 4.5

// Spreads points evenly over an oval, like a sunflower's seeds, and lists them from left to right.
// A few points keep to its middle.
fn scatter(count: Size, middle: Point, reach: F64) -> List<Point> {
  spots = List.filled_by(count, i => {
    radius = ((F64(i) + 0.5) / F64(max(count, 12))).sqrt()
    angle = F64(i) * golden_angle
    Point {
      x: (middle.x + radius * reach * angle.cos()).round(),
      y: (middle.y + radius * flock_depth * angle.sin()).round(),
    }
  })

  spots.sorted_by(spot => spot.x.to_int_clamped(0, 2000))
}

// A path that bows upward from one point to another.
pub fn arc(from: Point, to: Point) -> Text {
  lift = 24.0 + (to.x - from.x).abs() / 7.0
  "M {from.x} {from.y} Q {(from.x + to.x) / 2.0} {((from.y + to.y) / 2.0 - lift).round()} {to.x} {to.y}"
}
