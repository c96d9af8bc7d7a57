import ../rules/feature { Feature }

// A warning in plain words, with a little road sign.
pub view Warning(feature: Feature) {
  <span>
    <svg viewBox="0 0 24 24" class.mirrored={feature.side() == :left} aria-hidden="true">
      <path d={sign(feature)}/>
      if arrowhead(feature) is some(head) { <path class="arrowhead" d={head}/> }
    </svg>
    {feature.warning()}
  </span>
}

// The bends are drawn to the right.
pub table sign(feature: Feature) -> Literal {
  :bend(_, :easy)    => "M9 22v-6q0-6 6-13"
  :bend(_, :medium)  => "M6 22v-5q0-8 13-12"
  :bend(_, :tight)   => "M5 22v-10q0-4 4-4h11"
  :bend(_, :hairpin) => "M6 22v-14a5 5 0 0 1 10 0v10"
  :tightens(_)       => "M3 22q0-13 9-18a4.5 4.5 0 0 1 5 7l-4 4"
  :hazard(:jump)     => "M2 20h3c3 0 3-7 7-7s4 7 7 7h3M8 7l8-3"
  :hazard(:ford)     => "M3 9q3-4 6 0t6 0 6 0M3 16q3-4 6 0t6 0 6 0"
  :hazard(:narrows)  => "M4 22v-6l5-6v-8M20 22v-6l-5-6v-8"
}

// This is a shape of its own, so that a test can measure where the arrow points.
table arrowhead(feature: Feature) -> Literal? {
  :bend(_, :easy)    => "M10 4l5-1 1 5"
  :bend(_, :medium)  => "M14 3l5 2-3 5"
  :bend(_, :tight)   => "M16 4l4 4-4 4"
  :bend(_, :hairpin) => "M12 14l4 4 4-4"
  :tightens(_)       => "M13 10v5h5"
  :hazard(_)         => none
}
