import ./rules/repertoire { written_plays }
import ./views/stage { Stage }

view Page() {
  <div class="playhouse light">
    <header><h1>"Five Puppets " <span>"Share the Alphabet"</span></h1></header>
    <main>
      <Stage scene={written_plays[0].scene}/>
    </main>
  </div>
}
