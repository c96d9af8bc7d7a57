// The one unfinished rally that the browser keeps, which every copy of the page shares.
import json
import storage
import widgets/dialog
import ./rules/class { RallyId }
import ./rules/save { Save }

const key = "rally"

// Unlike the usual area, this one outlasts a phone's killing the whole browser. The slot is only
// read, since one that has failed to save no longer hears what other copies write.
live slot = storage.slot<Save?>(key, none, area: :unsent, shows_notice: false)
pub live saved = @slot.value

// The save that this copy's rally was last written to, or carried on from.
pub var own: Save? = none
pub live is_out_of_date = @saved is not none and @saved != @own

// Whether the rally's latest change went unsaved.
pub var has_failed = false

pub fn start_from(take save: Save?) {
  @own = save
  @has_failed = false
}

// A copy that was frozen may not have heard of a save yet, so `keep` and `drop` look for
// themselves.
pub fn keep(save: Save) {
  @slot.read_again()
  @has_failed = @is_out_of_date or not Storage.set(:unsent, key, json.encode(save))
  if @has_failed { return }
  @slot.read_again()
  @own = @saved
}

// Does nothing if another copy has saved since.
pub fn drop(save: Save?) {
  @slot.read_again()
  if @saved == save { _ = Storage.set(:unsent, key, none) }
  @slot.read_again()
}

// Returns whether the player agreed to lose the rally, and so that save of it.
pub fn ask_to_drop(id: RallyId, take save: Save?, question: Str, accept: Str) -> Bool {
  agrees = await dialog.confirm(
    question,
    detail: "The stages that you've finished would be lost, and your guesses too.",
    accept: accept,
    decline: "Keep {id.name()}",
    is_destructive: true,
  )
  if agrees { drop(save) }
  agrees
}
