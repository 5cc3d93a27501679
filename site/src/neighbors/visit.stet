// A visit to a neighbor's ger.
import icons { Icon }
import widgets/dialog
import widgets/tabs
import ../choices
import ../panels/panel { Tally }
import ../rules/dealings { room_with, share_wanted, usual_share }
import ../rules/goodwill { goodwill_from, room_for, spare_worth }
import ../rules/land { Neighbor }
import ../rules/register { own_herd, placed_with }
import ../rules/weather { last_year }
import ../session
import ../words { deed_text, described, signed }
import ./forms { Giving, Placing }
import ./tiles { distance_text }

table Errand | title: Str {
  place      | "Place animals"
  give       | "Give"
  past       | "Past dealings"
}

pub view Visit(neighbor: Neighbor) {
  live game = session.game
  var errand = Errand.place

  <dialog.Dialog
    class="visit light"
    aria-label="Visit to {neighbor.title}"
    on.close={choices.leave()}
  >
    <div class="visit-body">
      <header>
        <h2>"{neighbor.title} of {neighbor.valley.title}"</h2>
        <button class="icon ghost" aria-label="Close" on.click={choices.leave()}>
          <Icon name={icons.x}/>
        </button>
      </header>
      <p class="about">{neighbor.about}</p>
      <Facts neighbor={neighbor}/>
      if not @game.is_over() { <Keeping neighbor={neighbor}/> }
      if @game.season == :spring {
        <tabs.Tabs
          id="errands"
          aria-label="Errand"
          items={Errand.all}
          selected={@errand}
          on.select={@errand = value}
        >
          view label(errand) { {errand.title} }
        </tabs.Tabs>
        <tabs.Panel id="errands">
          match @errand {
            :place => <Placing neighbor={neighbor}/>
            :give => <Giving neighbor={neighbor}/>
            :past => <PastDealings neighbor={neighbor}/>
          }
        </tabs.Panel>
      } else {
        <p class="note">
          "{neighbor.title} keeps {described(@game.register.stock(placed_with(neighbor)))} of yours. Animals are only driven in the spring."
        </p>
        <PastDealings neighbor={neighbor}/>
      }
    </div>
  </dialog.Dialog>
}

view Facts(neighbor: Neighbor) {
  live game = session.game
  live own = @game.register.stock(own_herd(neighbor))

  <dl class="facts">
    <div><dt>"Their own herd"</dt><dd><Tally animals={@own} is_ours={false}/></dd></div>
    <div><dt>"Can spare"</dt><dd>"{spare_worth(@own)}"</dd></div>
    <div>
      <dt>"Goodwill"</dt>
      <dd>"{@game.goodwill(neighbor)}, {@game.standing(neighbor).title.lower_ascii()}"</dd>
    </div>
    <div><dt>"Ride"</dt><dd>{distance_text(@game.camp.days_to(neighbor.valley))}</dd></div>
  </dl>
}

// The terms on which a neighbor would keep animals today, and the name's part in them.
view Keeping(neighbor: Neighbor) {
  live game = session.game
  live share = share_wanted(@game, neighbor)
  live usual = usual_share(@game, neighbor)

  <p class="hint keeping">
    "{neighbor.title} has room for {room_with(@game, neighbor)} sheep's worth, for at least {@share.title} of the young. "
    if @game.repute() != :fair {
      <strong>
        "Your {@game.repute().title.lower_ascii()} name has changed the room from {room_for(@game.standing(neighbor))}"
        if @share != @usual { ", and the share from {@usual.title}" }
        ". "
      </strong>
    }
    if @game.year < last_year {
      "What outgrows the room will come home at the thaw."
    } else {
      "What outgrows the room won't come home, since the next thaw is the last."
    }
  </p>
}

view PastDealings(neighbor: Neighbor) {
  live dealings = session.game.tie(neighbor).dealings

  if @dealings.is_empty() {
    <p class="hint">"You've had no dealings yet, beyond a bowl of tea."</p>
  }
  <ol class="dealings">
    for i in reverse 0..@dealings.size {
      <li>
        <small>"Year {@dealings[i].year}"</small>
        <span>{deed_text(@dealings[i].deed)}</span>
        <strong>{signed(goodwill_from(@dealings[..i + 1]) - goodwill_from(@dealings[..i]))}</strong>
      </li>
    }
  </ol>
}
