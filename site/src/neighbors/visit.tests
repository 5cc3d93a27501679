import test_tabs { BrowserTab, css }
import ../playing { fortune, open_game, open_saga, summer_at, text_of, winter_at }
import ../rules/openings { into_the_ice, out_of_the_ice }
import ../rules/players { after_plain_years }
import ../rules/saga { Move, Saga }
import ../rules/stock { Stock }

with test_tabs

fn call_on(tab: BrowserTab, neighbor: Neighbor) { tab.click(css(".tile", showing: neighbor.title)) }

test "animals placed far away come through the ice, and their young are shared" {
  tab = open_game()
  call_on(tab, :oyuna)
  expect text_of(tab, ".facts dd") == "7 35 35 | 35 | 5, stranger | 10 days"
  expect tab.is_disabled("Shake on it") and tab.attribute("half", "aria-pressed") == "true"
  tab.type("With Oyuna: sheep", "30")
  tab.type("With Oyuna: horses", "2")
  expect text_of(tab, ".staying") == "6 | 20 | 30"
  expect text_of(tab, ".led").contains("could lead 63 of 100 sheep and goats")
  tab.click("Shake on it")
  expect fortune(tab) == "120" and text_of(tab, "[data-neighbor=oyuna] .placed") == "keeps 40"

  summer_at(tab, "Larch Vale")
  winter_at(tab, "Red Cliffs")
  expect text_of(tab, ".tolls.ours strong") == "At home | With Oyuna"
  expect text_of(tab, ".tolls.ours .weather") == "Iron dzud | Mild"
  expect tab.texts(css(".tolls.ours small"))[1] == "Lost nothing"

  // Thirty sheep bear 13 lambs and two horses a foal, and the odd ones go to the keeper. She has no
  // room for the family's 6.
  tab.click("Wait for the thaw")
  expect text_of(tab, "[data-neighbor=oyuna] .placed") == "keeps 40" and fortune(tab) == "68"
  call_on(tab, :oyuna)
  tab.click("Past dealings")
  expect text_of(tab, ".dealings li > *")
    == "Year 2 | Their share of your young was 1 horse and 7 sheep | +12"
}

test "a proposal that would be refused says why" {
  tab = open_game()
  call_on(tab, :dorj)
  tab.type("With Dorj: sheep", "41")
  expect tab.is_visible("They have no room for so many.") and tab.is_disabled("Shake on it")
  tab.click("Fill with a mix")
  expect text_of(tab, ".room") == "Worth 40, with room for 40"
  tab.click("a quarter")
  expect tab.is_visible("They want a larger share of the young.") and tab.is_disabled("Shake on it")
  tab.click("a third")
  expect not tab.is_disabled("Shake on it")
}

test "a visit that's broken off changes nothing, and leaves nothing behind" {
  tab = open_game()
  call_on(tab, :dorj)
  tab.click("Fill with a mix")
  tab.press("escape")
  expect tab.count(css(".placed")) == 0
  call_on(tab, :dorj)
  expect text_of(tab, ".going") == "0 | 0 | 0"
}

test "animals can be fetched home in the spring, and only then" {
  tab = open_game([:agree(:bold, Stock { goats: 9 }, :half)])
  call_on(tab, :bold)
  tab.click("All home")
  tab.click("Shake on it")
  expect tab.count(css(".placed")) == 0

  tab.click("Undo")
  summer_at(tab, "Larch Vale")
  tab.click("Visit Bold")
  expect tab.is_visible("Bold keeps 9 goats of yours. Animals are only driven in the spring.")
  expect not tab.is_visible("Shake on it")
}

test "a gift makes a friend, and can be taken back until the summer" {
  tab = open_game()
  call_on(tab, :temur)
  tab.click("Give")
  tab.type("For Temur: horses", "4")
  expect text_of(tab, ".outcome") == "A gift of 4 horses would take their goodwill from 5 to 25."
  tab.click("Make the gift")
  expect fortune(tab) == "100" and text_of(tab, "[data-neighbor=temur] small") == "Friend · 9 days"

  tab.click("Undo")
  expect fortune(tab) == "120" and not tab.is_visible("Undo")
}

test "the map ties the family's ger to each herd that it has away" {
  tab = open_game([
    :agree(:bold, Stock { horses: 1, goats: 9 }, :half),
    :agree(:temur, Stock { sheep: 30 }, :half),
  ])
  expect text_of(tab, ".homestead .tag text") == "76 | 14 | 30"
  threads = ["bold", "temur"].map(it => tab.attribute(css(".thread.{it}"), "d") else "")
  expect threads.all(it => it.starts_with("M 313")) and tab.count(css(".thread")) == 2
  expect threads[0].ends_with("437 183") and threads[1].ends_with("762 178")
}

test "a visit counts the horses and the flock that the neighbor will still have in the winter" {
  // Tuya usually has 5 horses, so she'll sell 5 of these 8 in the summer.
  tab = open_game([:give(:tuya, Stock { horses: 8 })])
  call_on(tab, :tuya)
  tab.type("With Tuya: sheep", "6")
  expect text_of(tab, ".led").contains("could lead 56 of 91 sheep and goats")
}

// Dorj keeps 40 of the family's as the second spring opens, and Tuya asks for 20.
const plea_spring: List<Move> = [Move.agree(:dorj, Stock { sheep: 40 }, :third)] + out_of_the_ice

test "a visit gives the room and the share, and says when the name has changed them" {
  tab = open_game(plea_spring)
  tab.click("Visit Dorj")
  expect text_of(tab, ".keeping")
    == "Dorj has room for 40 sheep's worth, for at least a third of the young. What outgrows the room will come home at the thaw."
  tab.click("Close")

  tab.click("Help Tuya")
  tab.click("Visit Dorj")
  expect text_of(tab, ".keeping")
    == "Dorj has room for 60 sheep's worth, for at least a quarter of the young. Your open-handed name has changed the room from 40, and the share from a third. What outgrows the room will come home at the thaw."
  tab.click("Fill with a mix")
  expect text_of(tab, ".room") == "Worth 60, with room for 60"
}

test "room shrinks as soon as the family sets out, and a share of half can't grow" {
  tab = open_game(plea_spring + [:set_out(:larch)])
  tab.click("Visit Oyuna")
  expect text_of(tab, ".keeping").starts_with(
    "Oyuna has room for 20 sheep's worth, for at least half of the young. Your tight-fisted name has changed the room from 40. What"
  )
}

test "a herd that's over its keeper's room is shown against the true room" {
  // Saran's help uses up the goodwill that made her a friend.
  dealings: List<Move> = [
    :give(:saran, Stock { goats: 20 }),
    :agree(:saran, Stock { horses: 8, sheep: 20 }, :half),
  ]

  tab = open_game(dealings + into_the_ice + [:ask(:saran)])
  call_on(tab, :saran)
  expect text_of(tab, ".room.over") == "Worth 60, with room for 40"
  expect tab.is_disabled("Fill with a mix")
}

test "a visit in the last year doesn't promise that animals will come home" {
  tab = open_saga(after_plain_years(Saga { seed: 12 }, 17))
  tab.click("Visit Dorj")
  expect text_of(tab, ".keeping").ends_with("won't come home, since the next thaw is the last.")
}

test "a gift that's chosen by hand counts double too, as its preview says" {
  tab = open_game(out_of_the_ice)
  tab.click("Visit Tuya")
  tab.click("Give")
  expect text_of(tab, ".outcome").ends_with("or two for the 20 that they still ask for.")
  tab.type("For Tuya: goats", "6")
  expect text_of(tab, ".outcome")
    == "A gift of 6 goats would take their goodwill from 5 to 17. It would leave 14 still asked for. Setting out would then cost 11 goodwill."
  tab.click("Make the gift")
  expect tab.has_text(css(".plea"), "still asks for 14")

  tab.click("Visit Tuya")
  tab.click("Give")
  tab.type("For Tuya: sheep", "20")
  expect text_of(tab, ".outcome")
    == "A gift of 20 sheep would take their goodwill from 17 to 51. It would end the plea."
  tab.click("Make the gift")
  tab.click("Visit Tuya")
  expect tab.is_visible("51, friend") and tab.count(css(".plea")) == 0
}

test "riding past a ruined neighbor is remembered" {
  tab = open_game(out_of_the_ice)
  summer_at(tab, "Crane Lake")
  tab.click("Visit Tuya")
  expect text_of(tab, ".dealings li > *") == "Year 2 | You rode past them in their need | −5"
}

test "a neighbor who was partly helped doesn't say that the family rode past" {
  tab = open_game(out_of_the_ice + [:give(:tuya, Stock { sheep: 8 })])
  summer_at(tab, "Crane Lake")
  tab.click("Visit Tuya")
  expect tab.texts(css(".dealings li > :not(small)")) == [
    "You left 12 of their plea for 20 unmet", "−9",
    "You gave them 8 sheep in their need", "+16",
  ]
}

test "past dealings show that a gift counted double only as far as it was asked for" {
  tab = open_game(
    out_of_the_ice + [:give(:tuya, Stock { sheep: 8 }), :give(:tuya, Stock { sheep: 30 })]
  )
  summer_at(tab, "Crane Lake")
  tab.click("Visit Tuya")
  expect text_of(tab, ".dealings strong") == "+42 | +16"
}
