// The one unfinished rally that the browser keeps.
import storage
import ./rules/save { Save }
import ./rules/stage { RallyNumber }

// Unlike the usual area, this one outlasts a phone's killing the whole browser. The notebook
// screen says when saving fails, since the usual notice would stay on over the pedals.
live slot = storage.slot<Save?>("rally", none, area: :unsent, shows_notice: false)
pub live saved = @slot.value
pub live has_failed = @slot.has_failed

pub fn keep(take save: Save) { @slot.set(save) }

// Another tab may have saved another rally since.
pub fn drop(number: RallyNumber) {
  @slot.change(it => if it?.number == number { it = none })
}
