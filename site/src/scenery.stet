// The sky and the land behind a dream.
import random
import ./layout { Point }
import ./stories { Landscape }

// The land is drawn at this size, and a narrower picture shows the left of it.
const land_width = 1200.0

pub view Scenery(landscape: Landscape, width: F64, height: F64) {
  <g class={landscape.name}>
    <linearGradient id="sky-{Int(landscape)}" x2="0" y2="1">
      <stop class="zenith" offset="0"/>
      <stop class="midway" offset="0.6"/>
      <stop class="horizon" offset="1"/>
    </linearGradient>
    <rect width={width} height={height} fill="url(#sky-{Int(landscape)})"/>
    for i, star in scatter(70, width, height - 150.0) key i {
      <circle
        class="star"
        cx={star.x}
        cy={star.y}
        r={0.8 + F64(i % 3) * 0.5}
        style.animation-delay="{i * 170}ms"
      />
    }
    <g transform="translate(0 {height})">
      match landscape {
        :clouds => <Clouds/>
        :sea => <Sea/>
        :forest => <Forest/>
        :snow => <Snow/>
        :meadow => <Meadow/>
      }
    </g>
  </g>
}

// Points that look random, but are the same each time that they're drawn.
fn scatter(count: Int, width: F64, height: F64) -> List<Point> {
  var rng = random.new(count)
  List.filled_by(count, _ => Point { x: rng.float() * width, y: rng.float() * height })
}

// The same, but spread evenly from left to right across the land.
fn line_up(count: Int, depth: F64) -> List<Point> {
  gap = land_width / F64(count - 1)
  var points = scatter(count, gap * 0.6, depth)
  for i, edit point in points { point.x += gap * (F64(i) - 0.3) }
  points
}

// A wavy band, which runs past both edges so that it can sway.
fn swell(level: F64, length: F64, rise: F64) -> Text {
  crests = " t {length} 0".repeat(1600 / length.to_int_clamped(1, 1600))
  "M -150 {level} q {length / 2.0} {-rise} {length} 0{crests} V 0 H -150 Z"
}

view Clouds() {
  <g class="far sway">
    for i, puff in line_up(12, 50.0) key i { <circle cx={puff.x} cy={puff.y - 70.0} r="92"/> }
  </g>
  <g class="middle sway">
    for i, puff in line_up(15, 40.0) key i { <circle cx={puff.x} cy={puff.y - 35.0} r="72"/> }
  </g>
  <g class="near">
    for i, puff in line_up(20, 25.0) key i { <circle cx={puff.x} cy={puff.y - 5.0} r="56"/> }
  </g>
}

view Sea() {
  <circle cx="600" cy="-120" r="62" fill="#ffedb8"/>
  <path class="far sway" d={swell(-125.0, 50.0, 12.0)}/>
  <path class="middle sway" d={swell(-85.0, 70.0, 20.0)}/>
  <path class="near" d={swell(-42.0, 100.0, 26.0)}/>
}

view Forest() {
  for i, foot in line_up(26, 50.0) key i { <Pine class="far" x={foot.x} y={foot.y - 95.0}/> }
  <path class="far" d={swell(-95.0, 300.0, 10.0)}/>
  for i, foot in line_up(15, 20.0) key i { <Pine class="middle" x={foot.x} y={foot.y - 52.0}/> }
  <path class="middle" d={swell(-62.0, 260.0, 14.0)}/>
  <path class="near" d={swell(-38.0, 220.0, 20.0)}/>
  for i, fly in line_up(22, 130.0) key i {
    <circle
      class="star firefly"
      cx={fly.x}
      cy={fly.y - 150.0}
      r="2.5"
      style.animation-delay="{i * 310}ms"
    />
  }
}

view Pine(x: F64, y: F64, ...path) {
  <path
    d="M {x} {y - 110.0} l 20 38 h -9 l 21 36 h -11 l 21 36 h -84 l 21 -36 h -11 l 21 -36 h -9 Z"
    ...
  />
}

view Snow() {
  for i, peak in line_up(7, 60.0) key i {
    <path class="far" d="M {peak.x} {peak.y - 195.0} l 230 200 h -460 Z"/>
    <path
      class="near"
      d="M {peak.x} {peak.y - 195.0} l 46 40 l -27 -7 l -17 16 l -18 -16 l -30 7 Z"
    />
  }
  <path class="middle" d={swell(-68.0, 320.0, 36.0)}/>
  <path class="near" d={swell(-36.0, 240.0, -24.0)}/>
}

view Meadow() {
  <circle cx="600" cy="-125" r="54" fill="#ffedb8"/>
  <path class="far" d={swell(-120.0, 380.0, 70.0)}/>
  <path class="middle" d={swell(-82.0, 300.0, -46.0)}/>
  <path class="near" d={swell(-46.0, 420.0, 34.0)}/>
  for i, flower in line_up(46, 24.0) key i {
    <path class="stalk" d="M {flower.x} {flower.y - 36.0} q 4 12 0 22"/>
    <circle cx={flower.x} cy={flower.y - 36.0} r="4" fill="hsl({i * 67 % 120 + 290} 90% 82%)"/>
  }
}
