// The frame that each season's panel is drawn in, and the parts that they share.
import ../choices
import ../map/figures { AnimalIcon }
import ../rules/land { Valley }
import ../rules/stock { Kind, Stock }
import ../session
import ../words { counted }

pub view Panel(kicker: Str, title: Str, children: view(), footer: view()) {
  <div class="panel">
    <div class="panel-body">
      <hgroup>
        <p>{kicker}</p>
        <h2 id="season-title" tabindex="-1">{title}</h2>
      </hgroup>
      children()
    </div>
    <footer>footer()</footer>
  </div>
}

// The button that ends a season.
pub view Onward(label: Str, on.press) {
  <button class="primary onward" on.click={on.press()}>{label}</button>
}

// Stands in that button's place, and says what the player has to do first.
pub view NotYet(label: Str) {
  <button class="primary onward" disabled>{label}</button>
}

// The valleys that the gers can be moved to, with what `detail` says of each.
pub view Camps(label: Str, detail: view(Valley)) {
  <div class="tiles camps" role="group" aria-label={label}>
    for valley in Valley.all.filter(it => session.game.camp.can_reach(it)) {
      <button
        class="tile"
        data-valley={valley.name}
        aria-pressed={choices.destination == valley}
        on.click={choices.choose(valley)}
      >
        <strong>{valley.title}</strong>
        <small>detail(valley)</small>
      </button>
    }
  </div>
}

// A count of each kind of animal, beside its picture.
pub view Tally(animals: Stock, is_ours: Bool = true) {
  <span class="tally">
    for kind in Kind.all {
      <span role="img" aria-label={counted(animals.count(kind), kind)}>
        <AnimalIcon kind={kind} is_ours={is_ours}/>
        "{animals.count(kind)}"
      </span>
    }
  </span>
}
