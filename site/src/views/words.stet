import ../rules/compliment { Compliment }

// A compliment, with its topic picked out so that it can be read at a glance.
pub view Words(compliment: Compliment) {
  (before, after) = compliment.words().cut_text(" {compliment.topic.name}")

  <span class="words">"{before} " <b>{compliment.topic.name}</b> {after else ""}</span>
}

// The same, on the color of its card.
pub view Slip(compliment: Compliment) {
  <span class="slip praise-{compliment.warmth.name}"><Words compliment={compliment}/></span>
}
