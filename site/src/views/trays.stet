// The five keys, each above the letters that its puppet holds.
import ../rules/alphabet { Letter }
import ../rules/division { Move, Puppet }
import ../rules/prompter
import ../state/carrying
import ../state/director
import ../state/playhouse
import ../state/rehearsal
import ./puppets { Portrait }

pub view Trays() {
  <div class="trays">
    for puppet in Puppet.all { <Tray puppet={puppet}/> }
  </div>
  if carrying.drag.is_lifted and rehearsal.held is some(letter) {
    <span
      class="tile carried of-{(carrying.target else playhouse.division.owner(letter)).name}"
      aria-hidden="true"
      style.left="{carrying.drag.pointer.x}px"
      style.top="{carrying.drag.pointer.y}px"
    >
      "{Char(letter)}"
    </span>
  }
}

// A tray with more letters than this grows wider, so that it doesn't grow down a phone's screen.
const roomy_tray = 8

// On a phone, a tray is always wide enough for its letters, at their smallest, in this many rows.
const most_rows = 4

// state/controls.stet reads `data-puppet` and `data-letter`, for drops and overlapping fingers.
view Tray(puppet: Puppet) {
  letters = playhouse.division.letters_of(puppet)

  <div
    class="tray of-{puppet.name}"
    data-puppet={puppet.name}
    class.target={carrying.target == some(puppet)}
    style.flex-grow={max(letters.size, roomy_tray)}
    style.--columns={max(letters.size.ceil_div(most_rows), 1)}
    role="group"
    aria-label="{puppet.title}’s letters"
  >
    <Key puppet={puppet}/>
    <div class="tiles" class.movable={director.mode == :rehearse}>
      for letter in letters {
        <button
          class="plain tile"
          data-letter="{Char(letter)}"
          aria-label="Letter {Char(letter)}"
          aria-pressed={rehearsal.held == some(letter)}
          on.pointerdown={carrying.begin(letter, event)}
          on.click={director.press_tile(letter)}
        >
          "{Char(letter)}"
        </button>
      }
    </div>
  </div>
}

view Key(puppet: Puppet) {
  <button
    class="plain key"
    class.hinted={rehearsal.news is :hinted(move) and move.to == puppet}
    aria-label="{puppet.title}, key {puppet.number}"
    aria-describedby="forecast-{puppet.name}"
    on.click={director.tap(puppet)}
  >
    <Portrait puppet={puppet}/>
    <span class="name">{puppet.title}</span>
    <span class="digit">"{puppet.number}"</span>
    if rehearsal.held is some(letter) and playhouse.division.owner(letter) != puppet {
      <Forecast letter={letter} to={puppet}/>
    }
  </button>
}

// How many words would be mended and spoiled if this puppet were given the letter.
view Forecast(letter: Letter, to: Puppet) {
  after = playhouse.division.after(Move { letter, to })
  effect = prompter.compare(playhouse.play.script, playhouse.division, after)
  (mended, spoiled) = (effect.mended.size, effect.spoiled.size)

  <span
    class="forecast"
    id="forecast-{to.name}"
    role="img"
    aria-label="Mends {mended}, spoils {spoiled}"
  >
    <span class.gain={mended > 0}>"+{mended}"</span>
    " "
    <span class.loss={spoiled > 0}>"−{spoiled}"</span>
  </span>
}
