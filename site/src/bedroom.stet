// The sleeper in bed. How near they are to the dream shows in their face.
import ./state

table Mood  | description: Str                     | eyelids: F64 {
  wakeful   | "The sleeper lies wide awake"        | 0.0
  settling  | "The sleeper is settling down"       | 0.3
  drowsy    | "The sleeper’s eyes are half closed" | 0.52
  nodding   | "The sleeper is almost asleep"       | 0.74
  asleep    | "The sleeper is sound asleep"        | 1.0
  jolted    | "The sleeper sits bolt upright"      | 0.0
  sleepless | "The sleeper is still up at dawn"    | 0.4
}

live mood: Mood = match state.outlook {
  :asleep => :asleep
  :cut_off => :sleepless
  _ if state.played.latest is :jolted(_) => :jolted
  :drifting(route) => mood_at(route.size)
  :dead_end => :wakeful
}

table mood_at(links_left: Int) -> Mood {
  1    => :nodding
  2    => :drowsy
  3    => :settling
  else => :wakeful
}

pub view Bedroom() {
  <svg
    class="bedroom {@mood.name}"
    viewBox="0 0 400 370"
    role="img"
    aria-label="{@mood.description}. The clock says {state.bedside_time}."
  >
    <ellipse cx="200" cy="352" rx="200" ry="16" fill="#090b26"/>
    <NightWindow/>
    <Nightstand clock={state.bedside_time}/>
    <rect x="288" y="185" width="18" height="168" rx="9" fill="#6b4a72"/>
    <rect x="22" y="278" width="270" height="36" rx="10" fill="#b9b6e6"/>
    <rect
      x="205"
      y="238"
      width="88"
      height="46"
      rx="22"
      fill="#dcd9fa"
      transform="rotate(-16 250 260)"
    />
    <Sleeper/>
    <Quilt/>
    <rect x="20" y="312" width="274" height="20" rx="4" fill="#573b61"/>
    <rect x="10" y="245" width="18" height="108" rx="9" fill="#6b4a72"/>
    <Cat/>
    if @mood == :asleep {
      <text class="snores" x="262" y="190">
        "z"<tspan dy="-16" font-size="26">"z"</tspan><tspan dy="-20" font-size="34">"z"</tspan>
      </text>
    } else {
      <g class="bubbles">
        <circle cx="300" cy="150" r="7"/>
        <circle cx="332" cy="116" r="13"/>
        <circle cx="382" cy="84" r="22"/>
      </g>
    }
  </svg>
}

view NightWindow() {
  <path class="sky" d="M 40 195 V 85 a 75 75 0 0 1 150 0 V 195 Z"/>
  <g class="stars">
    for (x, y) in [
      (66, 70), (92, 38), (84, 122), (58, 104), (168, 120), (134, 134), (100, 82), (172, 84),
    ]
        key x {
      <circle cx={x} cy={y} r="1.3"/>
    }
    <path class="moon" d="M 143 38 a 20 20 0 1 0 21 24 a 16 16 0 0 1 -21 -24 Z"/>
  </g>
  <circle class="sun" cx="146" cy="168" r="22"/>
  <path
    d="M 40 195 V 168 h 14 l 14 -14 l 14 14 v 8 h 12 v -26 h 26 v 30 h 16 l 16 -14 l 16 14 v -20 h 22 V 195 Z"
    fill="#10133a"
  />
  <path
    d="M 64 172 h 6 v 8 h -6 Z M 100 158 h 5 v 7 h -5 Z M 176 168 h 5 v 7 h -5 Z"
    fill="#ffdf8e"
    opacity="0.7"
  />
  <path
    d="M 40 195 V 85 a 75 75 0 0 1 150 0 V 195 M 115 10 V 195 M 40 100 H 190"
    fill="none"
    stroke="#46418a"
    stroke-width="5"
  />
  <rect x="28" y="192" width="174" height="9" rx="4" fill="#57519f"/>
}

view Nightstand(clock: Str) {
  <radialGradient id="lamplight">
    <stop offset="0" stop-color="#ffdf8e" stop-opacity="0.55"/>
    <stop offset="1" stop-color="#ffdf8e" stop-opacity="0"/>
  </radialGradient>
  <circle class="lamplight" cx="366" cy="215" r="72" fill="url(#lamplight)"/>
  <rect x="364" y="220" width="4" height="62" fill="#8983c9"/>
  <path class="shade" d="M 352 188 h 28 l 13 38 h -54 Z"/>
  <path d="M 316 282 h 78 v 70 h -8 v -22 h -62 v 22 h -8 Z" fill="#573b61"/>
  <rect x="324" y="292" width="62" height="28" rx="4" fill="#6b4a72"/>
  <circle cx="355" cy="306" r="3" fill="#d9b98a"/>
  <rect
    x="318"
    y="255"
    width="58"
    height="27"
    rx="7"
    fill="#090b26"
    stroke="#46418a"
    stroke-width="2"
  />
  <text class="clock" x="347" y="274" text-anchor="middle">{clock}</text>
}

// The face is drawn upright about the origin, and the style sheet lays it on the pillow.
view Sleeper() {
  <g class="sleeper">
    <path d="M -34 92 V 48 q 0 -24 26 -24 h 16 q 26 0 26 24 V 92 Z" fill="#6fb3c9"/>
    <path d="M -20 28 V 92 M 0 30 V 92 M 20 28 V 92" stroke="#a8dbe6" stroke-width="4"/>
    <circle class="skin" r="30"/>
    <circle cx="-18" cy="12" r="5" fill="#d9776f" opacity="0.45"/>
    <circle cx="18" cy="12" r="5" fill="#d9776f" opacity="0.45"/>
    <Eye x={-11}/>
    <Eye x={11}/>
    match @mood {
      :jolted => <ellipse cy="18" rx="4" ry="5.5" fill="#4a2438"/>
      :asleep | :nodding => <path class="feature" d="M -5 16 q 5 5 10 0"/>
      :sleepless | :wakeful => <path class="feature" d="M -5 19 q 5 -4 10 0"/>
      :settling | :drowsy => <path class="feature" d="M -4 18 h 8"/>
    }
    <path d="M -29 -14 Q -22 -52 14 -50 Q 44 -46 50 -12 Q 38 -30 27 -26 L 29 -14 Z" fill="#8f8cf5"/>
    <path
      d="M -28 -13 Q 0 -25 28 -13"
      fill="none"
      stroke="#eeeaff"
      stroke-width="8"
      stroke-linecap="round"
    />
    <circle cx="50" cy="-8" r="7" fill="#eeeaff"/>
  </g>
}

view Eye(x: Int) {
  <g transform="translate({x} 1)">
    if @mood == :asleep {
      <path class="feature" d="M -6 1 q 6 6 12 0"/>
    } else {
      <circle r="7" fill="white"/>
      <circle cy="1" r={if @mood == :jolted { 1.8 } else { 3.4 }} fill="#2a1b3d"/>
      <rect
        class="skin eyelid"
        x="-8"
        y="-7.5"
        width="16"
        height="15"
        style.scale="1 {@mood.eyelids}"
      />
      if @mood == :sleepless { <path class="feature" d="M -5 9 q 5 3 10 0" opacity="0.5"/> }
    }
  </g>
}

view Quilt() {
  <pattern
    id="patches"
    width="44"
    height="44"
    patternUnits="userSpaceOnUse"
    patternTransform="rotate(40)"
  >
    <rect width="44" height="44" fill="#4b48a8"/>
    <path d="M 0 0 h 22 v 44 h 22 v -22 h -44 Z" fill="#5d59c2"/>
    <circle cx="33" cy="11" r="2" fill="#ffdf8e"/>
  </pattern>
  <g class="quilt">
    <path
      d="M 24 320 V 276 Q 30 250 70 254 Q 105 258 130 244 Q 170 224 208 232 Q 232 262 280 286 V 320 Z"
      fill="url(#patches)"
    />
    <path
      d="M 206 234 Q 230 268 280 290"
      fill="none"
      stroke="#dcd9fa"
      stroke-width="14"
      stroke-linecap="round"
    />
  </g>
}

view Cat() {
  <g class="cat">
    <path
      d="M 54 252 q -16 6 -4 20"
      fill="none"
      stroke="#e0975c"
      stroke-width="7"
      stroke-linecap="round"
    />
    <path d="M 48 258 q 0 -32 32 -32 q 26 0 28 32 Z" fill="#e0975c"/>
    <path
      d="M 66 230 l 3 11 M 78 227 v 11"
      stroke="#b8703f"
      stroke-width="3"
      stroke-linecap="round"
    />
    <path
      d="M 91 244 l -1 -19 l 11 8 h 8 l 11 -8 l -1 19 q 0 14 -14 14 q -14 0 -14 -14 Z"
      fill="#efab70"
    />
    if @mood == :jolted {
      <circle cx="99" cy="244" r="2.6" fill="#2a1b3d"/>
      <circle cx="111" cy="244" r="2.6" fill="#2a1b3d"/>
    } else {
      <path class="feature" d="M 96 244 q 3 3 6 0 M 108 244 q 3 3 6 0"/>
    }
  </g>
}
