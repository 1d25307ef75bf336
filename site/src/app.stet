import icons { Icon }
import ./state/keyboard
import ./state/playhouse
import ./views/book { Book }
import ./views/ledge { Ledge }
import ./views/playbill { Playbill }
import ./views/stage { Stage }
import ./views/trays { Trays }

view Page() {
  <div class="playhouse light" on.keydown={keyboard.press(event)}>
    <Marquee/>
    <main>
      <Stage scene={playhouse.play.scene}/>
      <section class="book" aria-labelledby="play-title">
        <Book/>
      </section>
      <section class="keys" aria-label="The puppets and their letters">
        <Ledge/>
        <Trays/>
      </section>
    </main>
  </div>
}

view Marquee() {
  var shows_playbill = false

  <header>
    <h1>"Five Puppets " <span>"Share the Alphabet"</span></h1>
    <button on.click={@shows_playbill = true}><Icon name={icons.drama}/>"Playbill"</button>
  </header>
  if @shows_playbill { <Playbill on.close={@shows_playbill = false}/> }
}
