import icons { Icon }
import widgets/dialog
import widgets/tooltips
import ./loudspeaker { BrowserLoudspeaker, Loudspeaker }
import ./state/fingers
import ./state/foyer
import ./state/keyboard
import ./state/shelf
import ./state/sound
import ./views/book { Book }
import ./views/help { Help }
import ./views/ledge { Ledge }
import ./views/notices { Notices }
import ./views/playbill { Playbill }
import ./views/stage { Stage }
import ./views/stage_and_book { StageAndBook }
import ./views/trays { Trays }
import ./views/writing_desk { WritingDesk }

with Loudspeaker = BrowserLoudspeaker {}

// No script is deleted without asking.
claim before shelf.remove(_) { dialog.confirm returned true }

view Page() {
  <div class="playhouse light" on.keydown={keyboard.press(event)} on.mount={fingers.listen()}>
    <Marquee/>
    <Notices/>
    <main>
      <StageAndBook>
        <Stage/>
        <section id="book" class="book" aria-labelledby="play-title">
          <Book/>
        </section>
      </StageAndBook>
      <section class="keys" aria-label="The puppets and their letters">
        <Ledge/>
        <Trays/>
      </section>
    </main>
  </div>
}

view Marquee() {
  <header>
    <h1>"Five Puppets " <span>"Share the Alphabet"</span></h1>
    <button on.click={foyer.open(:playbill)}><Icon name={icons.drama}/>"Playbill"</button>
    <button
      class="icon"
      aria-label="Sound"
      data-tip="Sound"
      aria-pressed={sound.is_on}
      on.click={sound.toggle()}
    >
      <Icon name={if sound.is_on { icons.volume_2 } else { icons.volume_x }}/>
    </button>
    <button
      class="icon"
      aria-label="How to play"
      data-tip="How to play"
      on.click={foyer.open(:help)}
    >
      <Icon name={icons.circle_question_mark}/>
    </button>
  </header>
  <tooltips.Tooltips/>
  match foyer.dialog {
    some(:help) => <Help on.close={foyer.close()}/>
    some(:playbill) => <Playbill on.close={foyer.close()}/>
    some(:writing_desk) => <WritingDesk on.close={foyer.close()}/>
    none => {}
  }
  <dialog.ConfirmDialog/>
}
