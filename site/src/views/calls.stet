// The navigator's calls, each on a card that stays until the car is past what it stood for.
import ../game
import ../rules/navigator { Call }
import ./portrait { Portrait }
import ./warning { Warning }
import ./words { Words }

pub view Calls() {
  live calls = game.rally.run().navigator.calls_to_come()
  live meter = game.rally.run().car.meter

  <div class="calls">
    <Portrait warmth={@calls.last()?.compliment.warmth}/>
    <ol aria-live="polite" aria-label="The navigator's calls">
      for call in @calls key call.note.start {
        <Card call={call} meters_to_go={call.note.start - @meter}/>
      }
    </ol>
  </div>
}

view Card(call: Call, meters_to_go: Int) {
  <li class="praise praise-{call.compliment.warmth.name}" class.reached={meters_to_go <= 0}>
    <Words compliment={call.compliment}/>
    if game.rally.guesses.get(call.compliment) is some(guess) {
      <span class="pencil"><Warning feature={guess}/>"?"</span>
    }
    <small aria-hidden="true">
      if meters_to_go <= 0 { "now" } else { "{meters_to_go.ceil_div(10) * 10} m" }
    </small>
  </li>
}
