// The one unfinished rally that the browser keeps, which every copy of the page shares.
import json
import storage
import ./rules/save { Save }

const key = "rally"

// Unlike the usual area, this one outlasts a phone's killing the whole browser. The slot is only
// read, since one that has failed to save no longer hears what other copies write.
live slot = storage.slot<Save?>(key, none, area: :unsent, shows_notice: false)
pub live stored = @slot.value

// The save that this copy's rally was last written to, or carried on from.
var own: Save? = none
var has_unsaved_change = false

// How this copy's rally stands.
pub type Status =
  | saved        // All that's due to be saved has been, which on stage 1 is nothing.
  | unsaved      // Its latest change wasn't saved, but the next may be.
  | out_of_date  // The browser holds another copy's save, so this copy writes none.

pub live status: Status = if @stored is not none and @stored != @own {
  :out_of_date
} else if @has_unsaved_change {
  :unsaved
} else {
  :saved
}

// Whether a reload could go back to a save that lacks this copy's latest change.
pub fn could_reload_undo_change() -> Bool { @has_unsaved_change and @stored is not none }

// The save that this copy would lose by leaving its rally. Another copy's is never at stake.
pub fn at_stake() -> Save? {
  if @status == :out_of_date { none } else { @stored }
}

pub fn start_from(take save: Save?) {
  @own = save
  @has_unsaved_change = false
}

// A copy that was frozen may not have heard of a save yet, so `keep` and `drop` look for
// themselves.
pub fn keep(save: Save) {
  @slot.read_again()
  is_written = @status != :out_of_date and Storage.set(:unsent, key, json.encode(save))
  @has_unsaved_change = not is_written
  if not is_written { return }
  @slot.read_again()
  @own = @stored
}

// Does nothing if another copy has saved since.
pub fn drop(save: Save?) {
  @slot.read_again()
  if @stored == save { _ = Storage.set(:unsent, key, none) }
  @slot.read_again()
}

pub fn drop_own() { drop(@own) }
