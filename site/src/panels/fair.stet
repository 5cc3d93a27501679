// The autumn's trade. Nothing is sold until the family leaves for its winter camp.
import ../choices
import ../map/figures { AnimalIcon }
import ../rules/care { head_a_pen }
import ../rules/hay { with_enough_hay }
import ../rules/market { buying_price, hay_price, pen_price, selling_price }
import ../rules/seasons { sign_at_fair }
import ../rules/stock { Kind }
import ../session
import ./stepper { Stepper }

pub view Fair() {
  <section>
    <div class="heading">
      <h3>"The fair"</h3>
      <button
        class="small"
        disabled={session.trade is none}
        on.click={
          if session.trade is some(trade) { choices.fill_in(with_enough_hay(session.game, trade)) }
        }
      >
        "Sell enough for hay"
      </button>
    </div>
    <div class="stalls">
      for kind in Kind.all { <Stall kind={kind}/> }
      <span class="pens">"A pen holds {head_a_pen}, and stays put."</span>
      <span class="price">"{pen_price} each"</span>
      <Stepper field={:pens}/>
    </div>
    <Balance/>
  </section>
}

view Stall(kind: Kind) {
  <span class="goods"><AnimalIcon kind={kind}/>"{session.at_home.count(kind)}"</span>
  <span class="price">"Sell at {selling_price(kind)}"</span>
  <Stepper field={:sell(kind)}/>
  <span class="price">"Buy at {buying_price(kind)}"</span>
  <Stepper field={:buy(kind)}/>
}

view Balance() {
  live sign = sign_at_fair(session.game)

  <p class="hint balance" class.short={session.trade?.hay(@sign) is none} role="status">
    if session.trade is some(trade) {
      left = trade.income() - trade.spending()
      match trade.hay(@sign) {
        none => "You're {-left} silver short. Sell more, or buy less."
        some(0) => "Any silver that's left over buys hay, at {hay_price(@sign)} for each animal."
        some(hay) => "The {left} silver that's left buys hay for {hay}, at {hay_price(@sign)} each."
      }
    } else {
      for field in choices.order.slips(session.at_home) key field {
        most = field.most(session.at_home)
        <span class="limits">"“{field.label()}” takes a whole number from 0 to {most}."</span>
      }
    }
  </p>
}
