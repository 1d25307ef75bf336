// The page beside a slow, plain model of README.md's rules, which shares no code with it. No claim
// says what a view draws or which rule a gesture calls, so this reads all of that back.
import random { Rng }
import test_tabs { BrowserTab, css, open_tab }
import ./driver {
  Silence, address_of, bubble, choose_own_play, choose_play, give, mix_ups, rivals, tally, trays,
}
import ./loudspeaker { Loudspeaker }
import ./rules/helpers { titled }

with test_tabs, Loudspeaker = Silence {}

const word_file: Str = embed "rules/words.txt"
const ranked: List<List<u8>> = words_in(word_file).map(word => concat([word]))
const alphabet = "ABCDEFGHIJKLMNOPQRSTUVWXYZ"

const frog_text = "the king met a frog kiss me it said the king ran home"
const owl_text = "an owl fell in love with the moon she sang to it all night it was a lamp"
const molly_text = "molly and lolly met a hippopotamus"
const lolly_text = "molly's dog can't rock'n’roll with lolly’s"
const its_text = "it's your hat and i'll keep it"

// The plays that have no number are the player's own.
table Piece | number: Int? | par: Int | opening: Str                     | text: Str {
  frog      | 1            | 2        | "EFKMT GIRVZ HJPSY ANOUWX BCDLQ" | frog_text
  owl       | 2            | 3        | "BGJLOP CQVWY AIKSX DEMNR FHTUZ" | owl_text
  molly     | none         | 3        | "HMOPTUY DFJKQ AEGWX BRVZ CILNS" | molly_text
  lolly     | none         | 3        | "AILOWZ BFNP JKQSU EGHVX CDMRTY" | lolly_text
  its       | none         | 3        | "AEKMOPRT HJUVX GINQ BFYZ CDLSW" | its_text
}

// These are in the order of "Your plays".
const own_pieces: List<Piece> = Piece.all.filter(piece => piece.number is none)

const written_play_count = 7

fn Piece.own_row(self) -> Int {
  (own_pieces.find(self) else panic("that play has a number")) + 1
}

fn Piece.playbill_row(self) -> Int { @number else (written_play_count + @own_row()) }

table Leaf | label: Str {
  rehearse | "Rehearse"
  perform  | "Perform"
  ad_lib   | "Ad lib"
}

type Key = Int where 1 <= it <= 5
type Tile = u8 where 'A' <= it <= 'Z'

// `spell` taps the next few words of the script without a slip.
type Step = move(Tile, Key) | tap(Key) | spell(Int) | end_word | undo

// A visit to one page of the prompt book.
data Visit { piece: Piece, leaf: Leaf, steps: List<Step>, ends_in_reload: Bool = false }

// A division is its groups of letters, and a run of taps is its digits, as in "131".
data Model {
  piece: Piece,
  leaf: Leaf = :rehearse,
  deals: List<Text> = Piece.all.map(piece => "{piece.opening}"),
  best: List<Int> = List.filled(Piece.all.size, 0),
  history: List<Text> = [],
  runs: List<Text> = [],
  run: Text = "",
}

fn words_in(text: Str) -> List<Text> {
  text.replace("'", "’").words().list().map(word => word.upper_ascii())
}

fn tapped(word: Str) -> Text { word.replace("’", "") }

fn digits(deal: Str, word: Str) -> Text {
  tapped(word).bytes
    .map(letter => "{deal.cut(letter).0.bytes.count(byte => byte == ' ') + 1}")
    .join("")
}

fn fits(word: [u8], choices: [Set<u8>]) -> Bool {
  if word.size != choices.size { return false }
  for at, letter in word {
    if not choices[at].has(letter) { return false }
  }

  true
}

fn Model.deal(self) -> Text { @deals[Int(@piece)] }

fn guests_in(text: Str) -> List<Text> {
  Set.of(words_in(text)).keys().filter(word => not ranked.has(concat([tapped(word)])))
}

const guests: List<List<Text>> = Piece.all.map(piece => guests_in(piece.text))

fn Model.rivals(self, run: Str) -> List<Text> {
  groups = @deal().split(' ').list()
  choices = run.bytes.map(digit => Set.of(groups[digit - '1'].bytes))
  var found = List<Text>()
  for rank, word in ranked {
    if not fits(word, choices) { continue }

    listed = word.utf8_lossy()
    shown = words_in(@piece.text).first_where(written => tapped(written) == listed) else listed
    found.push("{shown} #{rank + 1}")
  }

  for guest in guests[Int(@piece)] {
    if fits(tapped(guest), choices) { found.push("{guest} guest") }
  }

  found
}

fn Model.say(self, run: Str) -> Text { (@rivals(run).first() else "mmf?").cut(' ').0 }

// What's said in place of each word that comes out wrong.
fn Model.mix_ups(self, runs: [Text]) -> List<Text> {
  var wrong = List<Text>()
  for at, run in runs {
    said = @say(run)
    if said != words_in(@piece.text)[at] { wrong.push(said) }
  }

  wrong
}

fn Model.moved(self) -> Int {
  alphabet.bytes.count(
    letter => digits(@deal(), "{Char(letter)}") != digits(@piece.opening, "{Char(letter)}")
  )
}

fn Model.is_over(self) -> Bool {
  @leaf == :perform and @runs.size == words_in(@piece.text).size
}

fn Model.stars(self) -> Int {
  wrong = @mix_ups(@runs).size
  Int(wrong * 10 <= @runs.size) + Int(wrong == 0) + Int(wrong == 0 and @moved() <= @piece.par)
}

fn Model.turn_to(edit self, leaf: Leaf) {
  @leaf = leaf
  @runs.clear()
  @run.clear()
}

fn Model.open(edit self, piece: Piece) {
  @piece = piece
  @history.clear()
  @turn_to(:rehearse)
}

fn Model.move(edit self, letter: Str, key: Key) {
  if digits(@deal(), letter) == "{key}" { return }

  @history.push(@deal())
  var groups = @deal().replace(letter, "").split(' ').list().map(group => "{group}")
  groups[key - 1] = (groups[key - 1] + letter).bytes.sorted().utf8_lossy()
  @deals[Int(@piece)] = groups.join(" ")
}

fn Model.end_word(edit self) {
  if not @run.is_empty() { @runs.push(replace(edit @run, "")) }
  if @is_over() { @best[Int(@piece)] = max(@best[Int(@piece)], @stars()) }
}

fn Model.tap(edit self, digit: Str) {
  if @leaf == :rehearse or @is_over() { return }

  @run.add(digit)
  is_ended = if @leaf == :perform {
    @run.size == tapped(words_in(@piece.text)[@runs.size]).size
  } else {
    ranked.all(word => word.size < @run.size)
      and guests[Int(@piece)].all(guest => tapped(guest).size < @run.size)
  }

  if is_ended { @end_word() }
}

fn Model.undo(edit self) {
  if @leaf == :rehearse {
    if @history.pop() is some(deal) { @deals[Int(@piece)] = deal }
  } else if not @run.is_empty() {
    @run.truncate(@run.size - 1)
  } else if not @is_over() {
    _ = @runs.pop()
  }
}

fn take_step(tab: BrowserTab, edit model: Model, step: Step) {
  match step {
    :move(tile, key) => {
      give(tab, "{Char(tile)}", key)
      if model.leaf == :rehearse { model.move("{Char(tile)}", key) } else { model.tap("{key}") }
    }
    :tap(key) => {
      tab.press("{key}")
      model.tap("{key}")
    }
    :spell(count) => for _ in 0..count {
      word = words_in(model.piece.text).get(model.runs.size) else return
      for at, digit in digits(model.deal(), word).bytes {
        if at >= model.run.size { take_step(tab, edit model, :tap(digit - '0')) }
      }

      take_step(tab, edit model, :end_word)
    }
    // At other times, Space presses whichever button has the focus.
    :end_word => if model.leaf == :ad_lib {
      tab.press("space")
      model.end_word()
    }
    :undo => {
      tab.press("backspace")
      model.undo()
    }
  }
}

fn star_row(stars: Int) -> Text { "★".repeat(stars) + "☆".repeat(3 - stars) }

fn read_back(tab: BrowserTab, model: Model) {
  words = words_in(model.piece.text)
  expect trays(tab) == model.deal()
  if model.leaf != :ad_lib {
    expect tab.texts(css(".script .letter, .script .apostrophe")).join("") == words.join("")
  }

  shown_run = tab.texts(css(".rivals .tap")).join("")
  expect rivals(tab) == model.rivals(shown_run)
  expect bubble(tab).first() == if shown_run.is_empty() { none } else { some(model.say(shown_run)) }

  match model.leaf {
    :rehearse => {
      wrong = model.mix_ups(words.map(word => digits(model.deal(), word)))
      expect mix_ups(tab) == wrong
      expect tally(tab) == [
        "{words.size - wrong.size} of {words.size} words right",
        "{model.moved().with_noun("letter", "letters")} moved, par {model.piece.par}",
      ]
      expect tab.is_disabled("Hint") == (wrong.is_empty() and model.moved() <= model.piece.par)
      expect shown_run
        == digits(model.deal(), tab.texts(css(`.word[aria-pressed="true"] .letter`)).join(""))
    }
    :perform => {
      wrong = model.mix_ups(model.runs)
      expect mix_ups(tab) == wrong and shown_run == (model.runs.last() else "")
      expect tally(tab) == [
        "{model.runs.size} of {words.size} words spoken",
        "{model.runs.size - wrong.size} right",
      ]
      expect tab.count(css(".cue-letter.tapped")) == model.run.size
      expect tab.texts(css(".cue-letter small")).join("")
        == digits(model.deal(), words.get(model.runs.size) else "")
      expect tab.texts(css(".stars")).join("")
        == if model.is_over() { star_row(model.stars()).repeat(2) } else { "" }
    }
    :ad_lib => {
      expect tab.texts(css(".transcript")).join("")
        == model.runs.map(run => model.say(run)).join(" ")
      expect tab.texts(css(".ledge .tap")).join("") == model.run
      expect shown_run == if model.run.is_empty() { model.runs.last() else "" } else { model.run }
    }
  }
}

// Returns each play that ends with any stars, and how many.
fn play_beside_the_model(visits: [Visit]) -> List<(Piece, Int)> {
  tab = open_tab("/")
  for piece in own_pieces.reversed() { tab.visit(address_of(titled(piece.text))) }
  var model = Model { piece: own_pieces[0] }
  for visit in visits {
    if visit.piece.number is some(number) {
      choose_play(tab, number)
    } else {
      choose_own_play(tab, visit.piece.own_row())
    }

    if visit.piece != model.piece { model.open(visit.piece) }
    tab.click(visit.leaf.label)
    if visit.leaf != model.leaf { model.turn_to(visit.leaf) }
    read_back(tab, model)

    for step in visit.steps {
      take_step(tab, edit model, step)
      read_back(tab, model)
    }

    if visit.ends_in_reload {
      tab.reload()
      model.open(visit.piece)
      read_back(tab, model)
    }
  }

  tab.click("Playbill")
  stars = tab.texts(css(".listing .stars"))
  expect stars.size == written_play_count + own_pieces.size
  expect Piece.all.map(piece => stars[piece.playbill_row() - 1]) == model.best.map(star_row)
  Piece.all.map(piece => (piece, model.best[Int(piece)])).filter(((_, best)) => best > 0)
}

fn any_step(edit rng: Rng) -> Step {
  match rng.below(7) {
    0 | 1 => :move(alphabet[rng.below(alphabet.size)], rng.between(1, 5))
    2 | 3 => :tap(rng.between(1, 5))
    4 => :spell(if rng.chance(0.3) { 18 } else { 1 })
    5 => :end_word
    else => :undo
  }
}

// Reading the page is slow, so this plays a few long sessions and not hundreds of short ones.
test "the page agrees with the model in random play" {
  set_time_limit(180s)
  seed = each(0..10)
  favorite: Piece = if seed < 6 { :frog } else if seed < 8 { :molly } else { :lolly }
  var rng = random.new(seed), visits = List<Visit>()
  for leaf in [Leaf.rehearse] + rng.sample(Leaf.all, 3) {
    piece: Piece = if rng.chance(0.7) { favorite } else { :owl }
    steps = List.filled_by(5, _ => any_step(edit rng))
    visits.push(Visit { piece, leaf, steps, ends_in_reload: rng.chance(0.25) })
  }

  _ = play_beside_the_model(visits)
}

// Moves at random seldom mend a play.
test "the page agrees with the model while stars are won" {
  set_time_limit(180s)
  stars = play_beside_the_model([
    Visit { piece: :frog, leaf: :rehearse, steps: [:move('F', 2), :move('H', 4), :move('Q', 1)] },
    Visit { piece: :frog, leaf: :perform, steps: [:spell(13), :undo] },
    Visit { piece: :frog, leaf: :ad_lib, steps: [:spell(2), :move('K', 5), :undo, :undo] },
    Visit { piece: :frog, leaf: :rehearse, steps: [:undo], ends_in_reload: true },
    Visit { piece: :frog, leaf: :perform, steps: [:tap(5), :spell(1), :undo, :spell(13)] },
    Visit { piece: :owl, leaf: :rehearse, steps: [:move('F', 1), :move('A', 2), :move('N', 2)] },
    // This is nine words in ten, but it's never finished.
    Visit { piece: :owl, leaf: :perform, steps: [:spell(17)], ends_in_reload: true },
  ])
  expect stars == [(:frog, 3)]
}

test "the page agrees with the model about guests, in their own play and out of it" {
  set_time_limit(180s)
  stars = play_beside_the_model([
    Visit { piece: :molly, leaf: :rehearse, steps: [:move('L', 1)] },
    Visit { piece: :molly, leaf: :ad_lib, steps: [:spell(6)] },
    Visit { piece: :molly, leaf: :rehearse, steps: [:move('H', 3), :move('L', 3), :move('M', 4)] },
    Visit { piece: :molly, leaf: :perform, steps: [:spell(1), :spell(5)], ends_in_reload: true },
    // These are the taps for MOLLY.
    Visit { piece: :frog, leaf: :ad_lib, steps: [:tap(1), :tap(4), :tap(5), :tap(5), :tap(3)] },
  ])
  expect stars == [(:molly, 3)]
}

test "the page agrees with the model about apostrophes" {
  set_time_limit(180s)
  stars = play_beside_the_model([
    Visit { piece: :lolly, leaf: :rehearse, steps: [:move('M', 1)] },
    // One more tap than ROCK’N’ROLL takes is too long for any word.
    Visit { piece: :lolly, leaf: :ad_lib, steps: List.filled(10, Step.tap(1)) + [:spell(5)] },
    Visit { piece: :lolly, leaf: :perform, steps: [:spell(3), :tap(1), :undo, :undo, :spell(4)] },
    Visit {
      piece: :lolly,
      leaf: :rehearse,
      steps: [:undo, :move('C', 3), :move('O', 3), :move('T', 2)],
    },
    Visit { piece: :lolly, leaf: :perform, steps: [:spell(6)], ends_in_reload: true },
  ])
  expect stars == [(:lolly, 3)]
}

test "the page agrees with the model about words that take a listed word's place" {
  set_time_limit(180s)
  stars = play_beside_the_model([
    Visit { piece: :its, leaf: :ad_lib, steps: [:spell(1), :spell(3), :spell(1)] },
    Visit { piece: :its, leaf: :rehearse, steps: [:move('A', 5), :move('P', 5), :move('T', 4)] },
    Visit { piece: :its, leaf: :perform, steps: [:spell(5), :spell(2)], ends_in_reload: true },
    // These are the taps for ITS.
    Visit { piece: :frog, leaf: :ad_lib, steps: [:tap(2), :tap(1), :tap(3)] },
  ])
  expect stars == [(:its, 3)]
}
