// The page's address names the rally, so that a link lets friends drive the same one.
import router
import ./rules/class { Class, RallyId, RallyNumber }

pub fn rally_number() -> RallyNumber? { RallyNumber.of(try (try router.query("rally")).to_int()) }

pub fn rally_class() -> Class {
  if router.query("class") == "masters" { :masters } else { :club }
}

pub fn show_rally(id: RallyId) {
  match id.class {
    :club => router.replace("?rally={id.number}")
    :masters => router.replace("?rally={id.number}&class=masters")
  }
}

// Without a number, the title offers a random rally of this class.
pub fn show_only_class(class: Class) {
  match class {
    :club => router.replace("?")
    :masters => router.replace("?class=masters")
  }
}
