import widgets/dialog
import widgets/toasts
import widgets/tooltips
import ./choices
import ./guide { Guide }
import ./map/atlas { Atlas }
import ./neighbors/visit { Visit }
import ./panels/autumn { Autumn }
import ./panels/ending { Ending }
import ./panels/panel { Tally }
import ./panels/spring { Spring }
import ./panels/welcome { Welcome }
import ./panels/winter { Winter }
import ./records/records { Records }
import ./rules/weather { last_year }
import ./saving
import ./session
import ./words { head_in }

// A saved game is only erased or replaced once the player has agreed to lose it.
claim before saving.erase() { dialog.confirm returned true }
claim before saving.replace(_) { dialog.confirm returned true }

// The only other way to write a save leaves one alone if it can't be read.
claim never uses Storage.set except [saving.erase, saving.replace, saving.change]

view Page() {
  <div class="page light">
    <Masthead/>
    <main>
      <div class="map" id="map"><Atlas/></div>
      <div class="season">
        if not session.has_begun {
          <Welcome/>
        } else {
          match session.game.season {
            :spring => <Spring/>
            :autumn => <Autumn/>
            :winter => <Winter/>
            :endured | :ruined => <Ending/>
          }
        }
      </div>
      <div class="records"><Records/></div>
    </main>
    if choices.visiting is some(neighbor) { <Visit key={neighbor.name} neighbor={neighbor}/> }
    <dialog.ConfirmDialog/>
    <toasts.ToastList/>
    <tooltips.Tooltips/>
  </div>
}

view Masthead() {
  var shows_guide = false
  live game = session.game

  <header>
    <h1>"Wealth on the Hoof"</h1>
    if session.has_begun {
      <p class="year">"Year {@game.year} of {last_year} · {head_in(@game.year)}'s time"</p>
      <p class="fortune">
        <Tally animals={@game.register.owned_by(:family)}/>
        <span>"worth " <strong>"{@game.fortune()}"</strong> " sheep"</span>
      </p>
    }
    <nav aria-label="Game">
      <button class="ghost small" on.click={@shows_guide = true}>"How to play"</button>
      if session.has_begun {
        <button class="ghost small" on.click={await session.start_over()}>"New game"</button>
      }
    </nav>
  </header>
  if @shows_guide { <Guide on.close={@shows_guide = false}/> }
}
