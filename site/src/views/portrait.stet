import ../rules/compliment { Warmth }

// The navigator, who is as frightened as his translator is affectionate. He's calm if he has
// nothing to say.
pub view Portrait(warmth: Warmth?) {
  alarm = warmth.map(it => F64(Int(it)) + 1.0) else 0.0

  <svg viewBox="0 0 150 120" class.frantic={alarm > 2.0} aria-hidden="true">
    <g class="head">
      <path d="M14 120c2-16 18-22 42-22s40 6 42 22z" fill="#27455c"/>
      <path d="M42 106l14 5 14-5v12l-14-5-14 5z" fill="#c22f3d"/>
      <circle cx="56" cy="56" r="46" fill="#f6efdc" stroke="#3a2a26" stroke-width="2"/>
      <path d="M49 11h14v22h-14z" fill="#c22f3d"/>
      <rect
        x="24"
        y="30"
        width="64"
        height="72"
        rx="28"
        fill="hsl({26.0 - 5.0 * alarm} 72% {79.0 - 1.5 * alarm}%)"
      />
      for side in [-1, 1] {
        x = 56 + 15 * side
        <circle cx={x} cy="53" r="13" fill="#fff" stroke="#6b4423" stroke-width="4"/>
        <circle cx={x} cy={57.0 - alarm} r={5.0 - 0.8 * alarm} fill="#2a1d1a"/>
        <path
          d="M{x - 8 * side} {36.0 - 2.5 * alarm}L{x + 10 * side} 35"
          stroke="#5a3a26"
          stroke-width="4"
          stroke-linecap="round"
        />
      }
      <ellipse
        cx="56"
        cy={84.0 + 1.2 * alarm}
        rx={6.0 + 1.6 * alarm}
        ry={1.0 + 3.0 * alarm}
        fill="#5b1620"
      />
      <path d="M56 70c-9-5-14 6-26 1 4 12 19 11 26 5 7 6 22 7 26-5-12 5-17-6-26-1z" fill="#5a3a26"/>
      if alarm > 2.0 { <path d="M20 34c-7 10-5 15 0 15s7-5 0-15z" fill="#8fd3f0"/> }
    </g>
    // The translator is a brass horn, which he shouts into.
    <path
      d="M74 92c20 4 34-2 42-22"
      fill="none"
      stroke="#a97a22"
      stroke-width="6"
      stroke-linecap="round"
    />
    <path d="M111 72c6-12 10-26 12-44l24 44c-12-4-22-2-28 5z" fill="#dcab3f"/>
    <ellipse
      cx="135"
      cy="50"
      rx="8"
      ry="25"
      transform="rotate(-28 135 50)"
      fill="#7d5513"
      stroke="#f0cd72"
      stroke-width="3"
    />
  </svg>
}
