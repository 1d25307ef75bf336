// The toy theater.
import ../rules/alphabet { Word, apostrophe }
import ../rules/division { Puppet }
import ../state/director { Speech }
import ../state/playhouse
import ../state/show
import ./props { prop_for }
import ./puppets { Hand }
import ./scenery { Backdrop }
import ./script_page { wording }

pub view Stage() {
  <svg
    id="stage"
    class="stage"
    viewBox="0 0 800 440"
    preserveAspectRatio="xMidYMax"
    role="img"
    aria-label="Five finger puppets on a stage"
  >
    <Backdrop scene={playhouse.play.scene}/>
    <Hand/>
    if director.speech is some(speech) {
      <Bubble key={wording(speech.spoken)} speech={speech}/>
      if speech.spoken is some(word) { <Prop key={word} word={word}/> }
      <RunnersUp taps={speech.taps}/>
    }
    <Curtain/>
    <g transform="translate(800 0) scale(-1 1)"><Curtain/></g>
    <path class="valance" d="M-800-800V20{"q50 36 100 0".repeat(24)}V-800Z"/>
    if director.is_curtain_call { <Tributes/> }
  </svg>
}

// Any wider, and the curtains would hide the word.
const widest_bubble = 600

view Bubble(speech: Speech) {
  text = wording(speech.spoken)

  // The margin has room for a few wide letters, but a guest may be made of nothing else.
  margin = max(60, 18 * text.bytes.count(letter => letter is 'M' | 'W'))
  full_width = margin + 32 * text.char_count() - 16 * text.count(apostrophe)
  missed = if speech.wanted == speech.spoken { none } else { speech.wanted }
  caption_width = missed.map(word => 100 + 15 * word.char_count()) else 0
  width = max(full_width, caption_width).clamp(190, widest_bubble)
  font_size = 44 * widest_bubble / max(full_width, widest_bubble)

  <g class="bubble" class.wrong={missed is not none}>
    <rect x={400 - width / 2} y="48" width={width} height="78" rx="36"/>
    <path d="M340 124l-12 26l36-26zM460 124l12 26l-36-26z"/>
    <text class="spoken" x="400" y={if missed is none { 102 } else { 93 }} font-size={font_size}>
      {text}
    </text>
    if missed is some(word) {
      <text class="missed" x="400" y="116">"instead of {word}"</text>
    }
  </g>
}

const runners_up_named = 3
const runners_up_characters = 24

// This is for screens so small that the book's full list of rivals may be out of sight.
view RunnersUp(taps: [Puppet]) {
  rivals = playhouse.troupe.rivals(playhouse.division, taps)

  if rivals.size < 2 { return }

  longest = rivals[1..].map(word => word.char_count()).max() else panic("there are no rivals")
  named = rivals[1..].first_items(min(runners_up_named, runners_up_characters / longest))
  others = rivals.size - 1 - named.size

  <g class="runners-up">
    <rect y="404" width="800" height="36"/>
    <text x="400" y="430">
      "Rivals: {named.join(", ")}" if others > 0 { " and {others} more" }
    </text>
  </g>
}

// The stagehands lower whatever they hear called for, right or wrong.
view Prop(word: Word) {
  picture = prop_for(word) else return

  <g class="prop">
    <path d="M618 0V110"/>
    <circle cx="618" cy="150" r="50"/>
    <text x="618" y="170">{picture}</text>
  </g>
}

// The audience throws four roses for each star, or else tomatoes.
view Tributes() {
  stars = show.tally.stars()

  for throw in 0..max(4 * stars, 3) {
    <text
      class="tribute"
      x={110 + throw * 229 % 590}
      y={428 - throw * 7 % 20}
      style.animation-delay="{throw * 130}ms"
    >
      if stars > 0 { "🌹" } else { "🍅" }
    </text>
  }
}

// It runs on into the wings, which show when a short screen has no room for a stage of full height.
view Curtain() {
  <path class="curtain" d="M-800 0H122Q112 190 40 292Q66 360 68 440H-800Z"/>
  <path class="folds" d="M10 440{"m-34-420v420".repeat(23)}"/>
  <path
    class="folds"
    d="M90 20Q84 180 28 288M56 20Q54 170 18 288M22 20Q24 170 8 288M26 304Q44 370 44 440M12 304Q20 370 18 440"
  />
  <path class="cord" d="M-4 288Q20 302 42 292"/>
}
