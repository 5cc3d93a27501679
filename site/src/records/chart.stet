// The family's fortune, year by year. Pressing a year shows its winter on the map.
import ../choices
import ../rules/weather { last_year, years_a_generation }
import ../words { head_in }
import ./annals { Annal, scale_for }

pub view Chart(annals: List<Annal>) {
  live scale = scale_for(annals)
  live cousin = annals.map(it => "{it.year * 2 - 1},{@scale - it.cousin}").join(" ")

  <div class="chart">
    <div class="axis" aria-hidden="true">
      <span>"{@scale}"</span><span>"{@scale / 2}"</span><span>"0"</span>
    </div>
    <div class="plot">
      for annal in annals key annal.year { <Column annal={annal} scale={@scale}/> }
      <svg viewBox="0 0 {last_year * 2} {@scale}" preserveAspectRatio="none" aria-hidden="true">
        <polyline class="cousin" points={@cousin}/>
        for annal in annals key annal.year {
          <path class="cousin dot" d="M {annal.year * 2 - 1} {@scale - annal.cousin} h 0"/>
        }
      </svg>
      if annals.is_empty() {
        <p class="hint blank">
          "Each year's fortune will stand here. Press one to see its winter again."
        </p>
      }
    </div>
    <div class="generations">
      for first in 1..=last_year by years_a_generation { <span>"{head_in(first)}'s time"</span> }
    </div>
  </div>
}

pub view Legend() {
  <ul class="legend">
    <li><i class="at-home"></i>"At home"</li>
    <li><i class="away"></i>"With neighbors"</li>
    <li><i class="lost"></i>"Lost that winter"</li>
    <li><i class="cousins-line"></i>"A cousin who camps with you, and deals with nobody"</li>
  </ul>
}

view Column(annal: Annal, scale: Int) {
  live away = annal.fortune - annal.at_home
  live summary = "Year {annal.year}: {annal.at_home} at home, {@away} away, {annal.lost} lost. Your cousin had {annal.cousin}."

  <button
    class="plain column"
    aria-label={@summary}
    data-tip={@summary}
    aria-pressed={choices.recalled == annal.year}
    on.click={choices.recall(if choices.recalled == annal.year { none } else { annal.year })}
  >
    <span class="lost" style.height="{percent(annal.lost, scale)}%"></span>
    <span class="away" style.height="{percent(@away, scale)}%"></span>
    <span class="at-home" style.height="{percent(annal.at_home, scale)}%"></span>
  </button>
}

fn percent(worth: Int, scale: Int) -> F64 { F64(worth * 1000 / scale) / 10.0 }
