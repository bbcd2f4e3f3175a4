// The picture of a finished night: every word of the chain, and every link between them.
import ./game { Game }
import ./layout { Point, dream_radius, ribbon, word_radius }
import ./lexicon { Lexicon }
import ./pictures { picture_of }
import ./scenery { Scenery }
import ./stories { landscape_of }
import ./wording { link_name, loud }

pub view Dreamscape(game: Game) {
  var is_narrow = is_phone()
  live words = game.night.words()
  live frame = if @is_narrow { layout.tall(@words.size) } else { layout.wide(@words.size) }

  // The words appear in turn, and a long chain takes no longer than a short one.
  live beat = 3000 / @words.size

  task follow_width {
    loop {
      await Window.wait_for(["resize"])
      @is_narrow = is_phone()
    }
  }

  <svg
    class="dreamscape"
    viewBox="0 0 {@frame.width} {@frame.height}"
    role="img"
    aria-label="A dream of {@words.join(", then ")}"
  >
    <Scenery
      landscape={landscape_of(game.night.dream)}
      width={@frame.width}
      height={@frame.height}
    />
    for i, link in game.night.chain key i {
      path = ribbon(@frame.points[i], @frame.points[i + 1])
      <g class="passage {link.kind.name}" style.animation-delay="{@beat * i + @beat / 2}ms">
        <path class="halo" d={path}/>
        <path class="ribbon" d={path}/>
      </g>
    }
    for i, word in @words key i {
      <g transform="translate({@frame.points[i].x} {@frame.points[i].y})">
        <g
          class="vision"
          class.nag={i == 0}
          class.last={i == @words.size - 1}
          style.animation-delay="{@beat * i}ms"
        >
          <Bubble
            lexicon={game.night.mind.lexicon}
            word={word}
            radius={if i == @words.size - 1 { dream_radius } else { word_radius }}
          />
        </g>
      </g>
    }
    // The names are drawn last, so that no bubble covers a long one.
    for i, link in game.night.chain key i {
      <g class="passage {link.kind.name}" style.animation-delay="{@beat * i + @beat / 2}ms">
        <LinkName
          middle={@frame.points[i].halfway_to(@frame.points[i + 1])}
          name={link_name(game.night.mind.lexicon, @words[i], link.to, link.kind)}
        />
      </g>
    }
    <Flock count={game.sheep} width={@frame.width} y={@frame.height - 18.0}/>
  </svg>
}

fn is_phone() -> Bool { Window.size().0 < 700 }

view LinkName(middle: Point, name: Str) {
  live width = 22.0 + 6.6 * F64(name.char_count())

  <rect x={middle.x - @width / 2.0} y={middle.y - 13.0} width={@width} height="26" rx="13"/>
  <text class="link-name" x={middle.x} y={middle.y + 5.0}>{name}</text>
}

view Bubble(lexicon: Frozen<Lexicon>, word: Str, radius: F64) {
  <g transform="scale({radius / word_radius})">
    <circle class="aura" r={word_radius + 9.0}/>
    <circle class="bubble" r={word_radius}/>
    <path class="gleam" d="M -47 -17 A 50 50 0 0 1 -21 -45"/>
    if picture_of(lexicon, word) is some(picture) {
      <text class="picture" y="6">{picture}</text>
    } else {
      <Constellation word={word}/>
    }
    // A long name is squeezed to fit its bubble.
    <text class="name" y="35" textLength={if word.size > 7 { 88 }} lengthAdjust="spacingAndGlyphs">
      {loud(word)}
    </text>
  </g>
}

// A word with no picture is spelled out in stars, each as high as its letter is late in the
// alphabet.
view Constellation(word: Str) {
  live stars = List.filled_by(word.size, i => Point {
    x: 60.0 * (F64(i) + 0.5) / F64(word.size) - 30.0,
    y: 8.0 - 1.8 * F64(Int(word[i]) - Int('a')),
  })

  <polyline class="constellation" points={@stars.map(star => "{star.x},{star.y}").join(" ")}/>
  for i, star in @stars key i { <circle cx={star.x} cy={star.y} r="3.2" fill="#fff1c2"/> }
}

// The sheep that were counted have wandered into the dream.
view Flock(count: Int, width: F64, y: F64) {
  for i in 0..count {
    <text
      class="sheep"
      x={width * (F64(i) + 0.5) / F64(count)}
      y={y}
      style.animation-delay="{i * 400}ms"
    >
      "🐑"
    </text>
  }
}
