// The turn of the year: the young are born, and the neighbors come to call.
import ./births { are_as_agreed, bear_young, grown }
import ./boarding { settle_boarding }
import ./game { Game, Refusal, Year, boarding_is_true, generation_in, is_sound, pleas_are_true }
import ./heirs { has_only_heirs_after, pass_to_heir }
import ./land { Neighbor }
import ./last_thaw { end_game, help_at_hand }
import ./need { need_due, need_of }
import ./overflow { gain_from, keeps_what_fits, send_overflow_home }
import ./pleas { hear_pleas, plea_due }
import ./register { Herd, boarded_for, own_herd }
import ./stock { Kind, Stock }
import ./thanks { remember_all, thanks_for }
import ./weather { last_year }

// The claims say first what holds of the whole thaw, and then follow its steps in their order.
pub fn thaw(edit game: Game) {
  claim succeeds == (old game.season == :winter)
  claim if fails { identical(game, old game) }
  claim if is_sound(old game) { is_sound(game) }
  claim if pleas_are_true(old game) { pleas_are_true(game) }
  claim game.seed == old game.seed

  // The terms with every neighbor stay as they were made.
  claim every neighbor: Neighbor { game.tie(neighbor).share == old game.tie(neighbor).share }

  // The year turns, until the eighteenth winter is over. Then the family endures if it can go on.
  claim if succeeds {
    if old game.year == 18 {
      game.year == 18
        and game.season == if game.fortune() + help_at_hand(game) < 20 { :ruined } else { :endured }
    } else {
      game.year == old game.year + 1 and game.season == :spring
    }
  }

  // The young are born and divided, and each neighbor remembers their part, even at the end.
  claim if succeeds and is_sound(old game) { has_thawed(old game, game) }
  claim if succeeds {
    game.past.last() is some(year)
      and are_as_agreed(old game, year.births)
      and every neighbor: Neighbor {
        has_only_heirs_after(
          old game.tie(neighbor).dealings + thanks_for(year.births, neighbor, game.year),
          game.tie(neighbor).dealings,
        )
      }
  }

  // An heir only takes over in years 7 and 13.
  claim if succeeds
      and 1 <= old game.year <= 18
      and game.year is not 7 | 13
      and game.past.last() is some(year) {
    every neighbor: Neighbor {
      game.tie(neighbor).dealings
        == old game.tie(neighbor).dealings + thanks_for(year.births, neighbor, game.year)
    }
  }

  // An heir starts with half of the name, and no other thaw changes it.
  claim if succeeds and 1 <= old game.year <= 18 {
    game.name == if game.year is 7 | 13 { old game.name / 2 } else { old game.name }
  }

  // Keepers go by their room as the spring opens, and send nothing home at the last thaw.
  claim if succeeds {
    game.past.last() is some(year) and every keeper: Neighbor {
      sent = year.sent_home_by(keeper)
      if game.season == :spring { keeps_what_fits(game, keeper, sent) } else { sent == Stock {} }
    }
  }

  // Need goes by the name as the spring opens, and can always bring the fortune up to 100.
  claim if succeeds and game.season == :spring {
    game.need == need_due(game) and game.fortune() + game.need >= 100
  }

  // Each plea is for what the neighbor's own herd falls short by, as the spring opens.
  claim if succeeds and game.season == :spring and pleas_are_true(old game) {
    every neighbor: Neighbor { game.tie(neighbor).plea == plea_due(game, neighbor) }
  }

  if game.season != :winter { fail Refusal.out_of_season }

  births = bear_young(edit game)
  ended = Year {
    number: game.year,
    pasture: game.pasture else game.camp,
    camp: game.camp,
    pens: game.pens,
    tolls: game.tolls,
    births,
    register: game.register,
  }

  if game.year == last_year {
    game.past.push(ended)
    remember_all(edit game, births)
    end_game(edit game)
    return
  }

  (game.year, game.season) = (game.year + 1, :spring)
  remember_all(edit game, births)

  if generation_in(game.year) > generation_in(game.year - 1) {
    prove if 1 <= old game.year <= 18 { game.year is 7 | 13 }
    pass_to_heir(edit game)
    game.rename(:heir, game.name / 2)
  }

  sent_home = send_overflow_home(edit game)
  game.past.push(Year { ..ended, sent_home })
  game.need = need_of(game)
  settle_boarding(edit game)
  prove every it: Neighbor {
    game.tie(it).plea == old game.tie(it).plea and game.tie(it).share == old game.tie(it).share
  }

  prove if is_sound(old game) { boarding_is_true(game) }
  prove if is_sound(old game) { has_thawed(old game, game) }

  // Neither a boarding nor a plea changes the fortune that need was worked out from.
  prove game.need == need_due(game)
  hear_pleas(edit game)
}

// Every herd has grown by just its agreed share of the young. Boarded animals whose time is up have
// all gone home, with their owner's share. So have those that the year says keepers sent home, and
// no others have moved.
pub spec fn has_thawed(before: Game, after: Game) -> Bool {
  after.past.last() is some(year) and every herd: Herd {
    every kind: Kind {
      after.register.stock(herd).count(kind)
        == count_in_spring(before, herd, kind) + gain_from(year.sent_home, herd, kind)
    }
  }
}

spec fn count_in_spring(game: Game, herd: Herd, kind: Kind) -> Int {
  if game.boarding is some(it) and it.until == game.year + 1 {
    boarded = boarded_for(it.neighbor)
    if herd == boarded { return 0 }
    if herd == own_herd(it.neighbor) { return grown(game, herd, kind) + grown(game, boarded, kind) }
  }

  grown(game, herd, kind)
}
