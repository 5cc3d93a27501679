// The autumn's trade. Nothing is sold until the family leaves for its winter camp.
import ../map/figures { AnimalIcon }
import ../rules/care { head_a_pen }
import ../rules/loner { with_enough_hay }
import ../rules/market { Pens, Trade, buying_price, hay_price, pen_price, selling_price }
import ../rules/register { home }
import ../rules/seasons { sign_at_fair }
import ../rules/stock { Kind }
import ../session
import ./stepper { Stepper }

// The most of any one thing that the fair can supply.
const supply = 99

pub view Fair() {
  live trade = session.trade

  <section>
    <div class="heading">
      <h3>"The fair"</h3>
      <button class="small" on.click={session.plan(with_enough_hay(session.game, @trade))}>
        "Sell enough for hay"
      </button>
    </div>
    <div class="stalls">
      for kind in Kind.all { <Stall kind={kind}/> }
      <span class="pens">"A pen holds {head_a_pen}, and stays put."</span>
      <span class="price">"{pen_price} each"</span>
      <Stepper
        label="Build pens"
        count={@trade.pens}
        most={supply}
        on.set={session.plan(Trade { ..@trade, pens: Pens(value) })}
      />
    </div>
    <Balance/>
  </section>
}

view Stall(kind: Kind) {
  live trade = session.trade
  live owned = session.game.register.stock(home).count(kind)

  <span class="goods"><AnimalIcon kind={kind}/>"{@owned}"</span>
  <span class="price">"Sell at {selling_price(kind)}"</span>
  <Stepper
    label="Sell {kind.many}"
    count={@trade.sell.count(kind)}
    most={@owned}
    on.set={session.plan(Trade { ..@trade, sell: @trade.sell.with_count(kind, value) })}
  />
  <span class="price">"Buy at {buying_price(kind)}"</span>
  <Stepper
    label="Buy {kind.many}"
    count={@trade.buy.count(kind)}
    most={supply}
    on.set={session.plan(Trade { ..@trade, buy: @trade.buy.with_count(kind, value) })}
  />
}

view Balance() {
  live sign = sign_at_fair(session.game)
  live left = session.trade.income() - session.trade.spending()

  <p class="hint balance" class.short={@left < 0} role="status">
    match session.trade.hay(@sign) {
      none => "You're {-@left} silver short. Sell more, or buy less."
      some(0) => "Any silver that's left over buys hay, at {hay_price(@sign)} for each animal."
      some(hay) => "The {@left} silver that's left buys hay for {hay}, at {hay_price(@sign)} each."
    }
  </p>
}
