import ../choices
import ../rules/care { Care, followers_a_horse }
import ../rules/forecast { Forecast, forecast_for }
import ../rules/game { bare_camp_cost }
import ../rules/land { Valley }
import ../rules/market { Trade }
import ../rules/order { Field }
import ../rules/weather { Winter }
import ../session
import ../words { year_name }
import ./fair { Fair }
import ./panel { Camps, NotYet, Onward, Panel }

// What the fair's fields come to.
type Plan = slip(Field) | unbalanced | sound(Trade, Forecast)

fn plan_for(camp: Valley) -> Plan {
  trade = session.trade else return :slip(choices.order.slips(session.at_home)[0])
  forecast = forecast_for(session.game, camp, trade) else return :unbalanced
  :sound(trade, forecast)
}

pub view Autumn() {
  live game = session.game
  live camp = choices.destination else @game.camp
  live plan = plan_for(@camp)

  <Panel kicker="Autumn" title={year_name(@game.year)}>
    <WinterCamps/>
    <Fair/>
    if @plan is :sound(_, forecast) { <Readiness care={forecast.care}/> }
    view footer() {
      match @plan {
        :slip(field) => <NotYet label="Correct “{field.label()}”"/>
        :unbalanced => <NotYet label="Balance your trade"/>
        :sound(trade, forecast) => {
          <Losses forecast={forecast} place={@camp.title}/>
          if choices.destination is none {
            <NotYet label="Choose a winter camp"/>
          } else {
            <Onward label="Winter at {@camp.title}" on.press={session.start_winter(@camp, trade)}/>
          }
        }
      }
    }
  </Panel>
}

view WinterCamps() {
  live game = session.game

  <section>
    <h3>"Winter camp"</h3>
    <Camps label="Winter camp">
      view detail(valley) {
        sign = @game.sky().over(valley).sign
        <span class="sign {sign.name}">{sign.title}</span>
        if @game.pens_in(valley) > 0 { " · {@game.pens_in(valley).with_noun("pen", "pens")}" }
        if @game.pasture == valley { " · grazed" }
      }
    </Camps>
    <p class="hint">"Signs can be wrong. A grazed camp costs {bare_camp_cost} points of fat."</p>
  </section>
}

view Readiness(care: Care) {
  live small = care.flock.small()

  <dl class="readiness">
    <Gauge name="Led by horses, {followers_a_horse} each" part={care.led()} whole={@small}>
      "{care.led()} of {@small}"
    </Gauge>
    <Gauge name="Hay" part={care.fed()} whole={@small}>"{care.hay} for {@small}"</Gauge>
    <Gauge name="In pens" part={care.penned()} whole={@small}>"{care.penned()} of {@small}"</Gauge>
    <Gauge name="Fat" part={care.fat} whole={100}>"{care.fat}%"</Gauge>
  </dl>
}

view Gauge(name: Str, part: Int, whole: Int, children: view()) {
  <div>
    <dt>{name}</dt>
    <dd>children()</dd>
    <dd class="bar" aria-hidden="true"><meter max={whole} value={part}></meter></dd>
  </div>
}

view Losses(forecast: Forecast, place: Str) {
  <p class="hint stake">"Of your {forecast.own.worth()} sheep's worth at {place}, you'd lose:"</p>
  <dl class="losses">
    for winter in Winter.all {
      <div class="weather {winter.name}">
        <dt>{winter.title}</dt>
        <dd>"{forecast.loss(winter)}"</dd>
      </div>
    }
  </dl>
}
