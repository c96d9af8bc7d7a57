// The first screen, where a class, a rally and a ghost are chosen.
import icons { Icon }
import ../address
import ../ask_first
import ../game
import ../opponents
import ../rules/class { Class, RallyId, RallyNumber }
import ../rules/rival { Rival }
import ../unfinished
import ./calls { Calls }
import ./keys { Keys }
import ./times

fn random_number() -> RallyNumber { 1 + Random.below(9999) }

pub view Title() {
  var number: RallyNumber? = address.rally_number() else random_number()
  var class = address.rally_class()
  var wish = game.opponent
  live id = @number.map(number => RallyId { class: @class, number })
  live best = if @id is some(id) { opponents.best_time(id) } else { none }
  live opponent = if @wish == :own_best and @best is none { opponents.usual } else { @wish }

  <div class="title">
    <form
      class="paper"
      on.submit={if @id is some(id) { ask_first.start_from_title(id, @opponent) }}
    >
      <h1><small>"The Very Polite"</small> " Navigator"</h1>
      <p>
        "The fog is thick, and your navigator knows every bend. Sadly, his translator turns all his warnings into compliments."
      </p>
      <p>
        match @class {
          :club => {
            "Your "
            <b>"hair"</b>
            " might mean left. "
            <b>"The warmer the praise, the tighter the corner."</b>
          }
          :masters => {
            "In Masters, "
            <b>"the pattern of his praise is secret,"</b>
            " so take nothing for granted."
          }
        }
        " Every rally has its own code, and you have three stages to crack it."
      </p>
      if unfinished.stored is some(save) {
        <button type="button" class="carry-on" on.click={game.carry_on_with(save)}>
          <Icon name={icons.notebook_pen}/>"Carry on with {save.id().name()}"
        </button>
      }
      <fieldset>
        <legend class="sr-only">"Class"</legend>
        for class in Class.all {
          <Choice
            group="class"
            title={class.title}
            note={class.manner}
            is_chosen={@class == class}
            on.choose={@class = class}
          />
        }
      </fieldset>
      <fieldset>
        <legend>"A ghost to chase"</legend>
        for rival in Rival.all {
          <Choice
            group="ghost"
            title={rival.title}
            note={rival.manner}
            is_chosen={@opponent == :rival(rival)}
            on.choose={@wish = :rival(rival)}
          />
        }
        if @best is some(time) {
          <Choice
            group="ghost"
            title="Your best"
            note={times.stopwatch(time)}
            is_chosen={@opponent == :own_best}
            on.choose={@wish = :own_best}
          />
        }
      </fieldset>
      <div class="go">
        <label>"Rally number" <input inputmode="numeric" value={edit @number}/></label>
        <button
          type="button"
          class="icon"
          aria-label="Another rally"
          title="Another rally"
          on.click={@number = random_number()}
        >
          <Icon name={icons.dices}/>
        </button>
        <button class="primary" autofocus disabled={@number is none}>"Start the rally"</button>
      </div>
      if @number is none {
        <p class="danger" role="alert">"Kindly choose a number from 1 to 9999."</p>
      }
      <Keys/>
    </form>
    <div class="sample" aria-hidden="true"><Calls/></div>
  </div>
}

view Choice(group: Literal, title: Str, note: Str, is_chosen: Bool, on.choose) {
  <label>
    <input
      type="radio"
      name={group}
      aria-label={title}
      checked={is_chosen}
      on.change={on.choose()}
    />
    <b>{title}</b>
    <small>{note}</small>
  </label>
}
