// The one unfinished rally that the browser keeps.
import storage
import widgets/dialog
import ./rules/class { RallyId }
import ./rules/save { Save }

const key = "rally"

// Unlike the usual area, this one outlasts a phone's killing the whole browser. The notebook
// screen says when saving fails, since the usual notice would stay on over the pedals.
live slot = storage.slot<Save?>(key, none, area: :unsent, shows_notice: false)
pub live saved = @slot.value
pub live has_failed = @slot.has_failed

pub fn keep(take save: Save) { @slot.set(save) }

// Whether a reload would bring back something older than what was last kept.
pub fn is_out_of_date() -> Bool { @has_failed and Storage.get(:unsent, key) is not none }

// Returns whether the player agreed to lose the rally.
pub fn ask_to_drop(id: RallyId, question: Str, accept: Str) -> Bool {
  agrees = await dialog.confirm(
    question,
    detail: "The stages that you've finished would be lost, and your guesses too.",
    accept: accept,
    decline: "Keep {id.name()}",
    is_destructive: true,
  )
  if agrees { drop(id) }
  agrees
}

// Another tab may have saved another rally since.
pub fn drop(id: RallyId) {
  @slot.change(it => if it?.id() == id { it = none })

  // Storage that's full may refuse even that, but it lets a key be removed.
  if @has_failed and @saved is none { _ = Storage.set(:unsent, key, none) }
}
