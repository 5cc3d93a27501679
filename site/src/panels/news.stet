// What the thaw has brought.
import ../records/annals { our_part }
import ../rules/flocks { Birth }
import ../rules/game { Game, Year, generation_in }
import ../rules/land { Neighbor }
import ../rules/stock { total }
import ../session
import ../words { described, head_in, numeral, titled }

pub view News() {
  live game = session.game

  if @game.past.last() is some(year) {
    if generation_in(@game.year) > generation_in(year.number) { <Succession/> }
    <Births births={year.births}/>
    <SentHome year={year}/>
  }
  if @game.boarding is some(boarding) and boarding.until == @game.year {
    <p class="returned">"{boarding.neighbor.title} has come for the animals that you kept."</p>
  }
}

fn just_married_into(game: Game) -> Neighbor? {
  Neighbor.all.first_where(
    it => game.tie(it).dealings
      .any(dealing => dealing.deed == :wedding and dealing.year == game.year)
  )
}

view Succession() {
  live year = session.game.year
  live halving = session.game.name_changes.first_where(it => it.cause == :heir and it.year == @year)

  <p class="note succession">
    <strong>
      "{head_in(@year - 1)} has grown old, and {head_in(@year)} leads the family now. "
    </strong>
    if just_married_into(session.game) is some(in_laws) {
      "There's a wedding at {in_laws.title}'s ger, and kin don't forget. "
    }
    "A quarter of the goodwill of those who aren't kin has to be earned again. "
    if @halving is some(it) {
      "An heir starts with half of the family's name, so {numeral(it.from)} has become {titled(it.to)}."
    } else {
      "The family's name was 0, so the heir starts with 0 too."
    }
  </p>
}

view Births(births: List<Birth>) {
  live summary = "The thaw brought you {described(total(births.map(our_part)))}."
  live shared = births.filter(birth => birth.herd.owner != birth.herd.keeper)

  if @shared.is_empty() {
    <p class="births">{@summary}</p>
  } else {
    <details>
      <summary class="births">{@summary}</summary>
      <ul>
        for birth in @shared key birth.herd {
          (ours, theirs) = (
            our_part(birth),
            birth.young.to_owner.plus(birth.young.to_keeper).minus(our_part(birth)),
          )
          <li>
            match (birth.herd.owner, birth.herd.keeper) {
              (_, :neighbor(keeper)) => "Of your herd with {keeper.title}: "
              (:neighbor(owner), _) => "Of {owner.title}'s herd with you: "
              else => {}
            }
            "{described(ours)} for you, and {described(theirs)} for them."
          </li>
        }
      </ul>
    </details>
  }
}

view SentHome(year: Year) {
  live keepers = Neighbor.all.filter(it => not year.sent_home_by(it).is_empty())

  if @keepers.is_empty() { return }
  <p class="sent-home">
    "For want of room,"
    for keeper in @keepers {
      " {keeper.title} sent home {described(year.sent_home_by(keeper))}."
    }
  </p>
}
