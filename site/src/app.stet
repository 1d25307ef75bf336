import ./state/keyboard
import ./state/playhouse
import ./views/book { Book }
import ./views/ledge { Ledge }
import ./views/stage { Stage }
import ./views/trays { Trays }

view Page() {
  <div class="playhouse light" on.keydown={keyboard.press(event)}>
    <header><h1>"Five Puppets " <span>"Share the Alphabet"</span></h1></header>
    <main>
      <Stage scene={playhouse.play.scene}/>
      <section class="book" aria-labelledby="play-title">
        <Book/>
      </section>
      <section class="keys" aria-label="The puppets and their letters">
        <Ledge/>
        <Trays/>
      </section>
    </main>
  </div>
}
