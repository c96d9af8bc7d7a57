// The rally that's being played, and the screen that it's on.
import ./address
import ./demonstration
import ./opponents
import ./rules/car { Controls }
import ./rules/class { RallyId }
import ./rules/compliment { Compliment }
import ./rules/feature { Feature }
import ./rules/ghost { Opponent }
import ./rules/rally { Rally }
import ./rules/save { Save }
import ./unfinished

pub type Screen = title | driving | paused | service | phrase_book

pub var screen = Screen.title
pub var rally = demonstration.under_way()
pub var opponent = opponents.usual
pub var ghost = demonstration.ghost(@rally)

// This goes up whenever the car is put on another road or a start line, so that the scene can start
// afresh.
pub var starts = 0

pub fn show_title() {
  @rally = demonstration.under_way()
  @ghost = demonstration.ghost(@rally)
  @screen = :title
  @starts += 1
}

pub fn start_rally(id: RallyId, opponent: Opponent) {
  @rally = Rally(id)
  @opponent = opponent
  @ghost = opponents.ghost_of(opponent, id)
  unfinished.start_from(none)
  address.show_rally(id)
  line_up()
}

// Opens the notebook screen after the last stage that was saved.
pub fn carry_on_with(save: Save) {
  @rally = save.rally()
  @opponent = save.opponent
  @ghost = save.ghost()
  unfinished.start_from(save)
  address.show_rally(save.id())
  @starts += 1
  show_stop()
}

fn line_up() {
  @screen = :driving
  @starts += 1
}

pub fn tick(hands: Controls) { @rally.tick(hands) }

pub fn pause() {
  if @screen == :driving { @screen = :paused }
}

pub fn resume() {
  if @screen == :paused { @screen = :driving }
}

pub fn restart_stage() {
  @rally.restart_stage()
  line_up()
}

// Behind the title, the demonstration just starts again.
pub fn end_stage() {
  if @screen == :title { return show_title() }
  show_stop()
  save_rally()
}

fn show_stop() {
  @screen = :service

  // A drive counts from its last stop, even if its phrase book is never opened. That goes for a
  // stop that's carried on from too, since a crash or full storage may have lost the record.
  if @rally.is_over() { _ = opponents.record(@rally) }
}

fn save_rally() {
  if @rally.has_reached_a_stop() { unfinished.keep(Save.of(@rally, @opponent, @ghost)) }
}

pub fn guess(compliment: Compliment, feature: Feature?) {
  @rally.guess(compliment, feature)
  save_rally()
}

// Returns false, and asks nothing, if the browser is left with a save that hasn't paid for it.
pub fn ask(compliment: Compliment) -> Bool {
  var asked = copy @rally
  asked.ask(compliment)
  unfinished.keep(Save.of(asked, @opponent, @ghost))
  if unfinished.could_reload_undo_change() { return false }
  @rally = asked
  true
}

pub fn start_next_stage() {
  @rally.start_next_stage()
  line_up()
}

pub fn open_phrase_book() {
  // The stop's record may have found no room, and the save is then all that's left of the drive.
  if @rally.is_over() and opponents.record(@rally) { unfinished.drop_own() }
  @screen = :phrase_book
}

pub fn offer_new_rally() {
  address.show_only_class(@rally.id.class)
  show_title()
}
