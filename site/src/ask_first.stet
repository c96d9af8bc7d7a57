// Everything that could lose a rally, and the question that comes first.
import router
import widgets/dialog
import ./game { Screen }
import ./rules/class { RallyId }
import ./rules/ghost { Opponent }
import ./rules/save { Save }
import ./unfinished

pub fn start_from_title(id: RallyId, opponent: Opponent) {
  start_afresh(id, opponent, unfinished.stored)
}

// The phrase book's own rally is still saved only if its record couldn't be.
pub fn drive_again(opponent: Opponent) {
  start_afresh(game.rally.id, opponent, unfinished.at_stake())
}

action start_afresh(id: RallyId, opponent: Opponent, take in_the_way: Save?) {
  skip if running

  if in_the_way is some(save) {
    question = "Start afresh, and lose {save.id().name()}?"
    if not await agrees_to_lose(save.id(), question, "Start afresh") { return }
    unfinished.drop(save)
  }

  game.start_rally(id, opponent)
}

pub action give_up() {
  skip if running

  // Just past the first finish line nothing is saved yet, but a stage would still be lost.
  if game.rally.has_crossed_a_finish_line() {
    id = game.rally.id
    if not await agrees_to_lose(id, "Give up {id.name()}?", "Give it up") { return }
    unfinished.drop_own()
  }

  game.show_title()
}

fn agrees_to_lose(id: RallyId, question: Str, accept: Str) -> Bool {
  await dialog.confirm(
    question,
    detail: "The stages that you've finished would be lost, and your guesses too.",
    accept: accept,
    decline: "Keep {id.name()}",
    is_destructive: true,
  )
}

// A stage that's under way is never saved.
table has_something_to_lose(screen: Screen, status: unfinished.Status) -> Bool {
  :driving or :paused | _                        => true
  :service            | :unsaved or :out_of_date => true
  _                   | _                        => false
}

task ask_before_leaving {
  run while has_something_to_lose(game.screen, unfinished.status)

  await router.ask_before_leaving("Leave the rally?")
}
