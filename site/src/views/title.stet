// The first screen, where a rally and a ghost are chosen.
import icons { Icon }
import router
import ../game
import ../opponents
import ../rules/class { RallyNumber, club }
import ../rules/rival { Rival }
import ../unfinished
import ./calls { Calls }
import ./keys { Keys }
import ./times

fn random_number() -> RallyNumber { 1 + Random.below(9999) }

// A link can name the rally, so that friends can drive the same one.
fn linked_number() -> RallyNumber? { RallyNumber.of(try (try router.query("rally")).to_int()) }

pub view Title() {
  var number: RallyNumber? = linked_number() else random_number()
  var wish = game.opponent
  live best = if @number is some(number) { opponents.best_time(club(number)) } else { none }
  live opponent = if @wish == :own_best and @best is none { opponents.usual } else { @wish }

  <div class="title">
    <form
      class="paper"
      on.submit={if @number is some(number) { game.start_from_title(club(number), @opponent) }}
    >
      <h1><small>"The Very Polite"</small> " Navigator"</h1>
      <p>
        "The fog is thick, and your navigator knows every bend. Sadly, his translator turns all his warnings into compliments."
      </p>
      <p>
        "Your "
        <b>"hair"</b>
        " might mean left. "
        <b>"The warmer the praise, the tighter the corner."</b>
        " Every rally has its own code, and you have three stages to crack it."
      </p>
      if unfinished.saved is some(save) {
        <button type="button" class="carry-on" on.click={game.reopen(save)}>
          <Icon name={icons.notebook_pen}/>"Carry on with {save.id().name()}"
        </button>
      }
      <fieldset>
        <legend>"A ghost to chase"</legend>
        for rival in Rival.all {
          <Choice
            title={rival.title}
            note={rival.manner}
            is_chosen={@opponent == :rival(rival)}
            on.choose={@wish = :rival(rival)}
          />
        }
        if @best is some(time) {
          <Choice
            title="Your best"
            note={times.stopwatch(time)}
            is_chosen={@opponent == :own_best}
            on.choose={@wish = :own_best}
          />
        }
      </fieldset>
      <div class="go">
        <label>"Rally number" <input inputmode="numeric" value={edit @number}/></label>
        <button
          type="button"
          class="icon"
          aria-label="Another rally"
          title="Another rally"
          on.click={@number = random_number()}
        >
          <Icon name={icons.dices}/>
        </button>
        <button class="primary" autofocus disabled={@number is none}>"Start the rally"</button>
      </div>
      if @number is none {
        <p class="danger" role="alert">"Kindly choose a number from 1 to 9999."</p>
      }
      <Keys/>
    </form>
    <div class="sample" aria-hidden="true"><Calls/></div>
  </div>
}

view Choice(title: Str, note: Str, is_chosen: Bool, on.choose) {
  <label>
    <input
      type="radio"
      name="ghost"
      aria-label={title}
      checked={is_chosen}
      on.change={on.choose()}
    />
    <b>{title}</b>
    <small>{note}</small>
  </label>
}
