// Makes up plays. It deals the alphabet first, and then writes with the words that this deal can
// say, so every play has an answer.
import random { Rng }
import ./alphabet { letter_count }
import ./division { Division, Move, Puppet, distance, shuffle_alphabet }
import ./play { Play, Scene }
import ./script { Script }

const letters_to_misplace = 4
const tries_per_letter = 12

// About one attempt in four works, so all of these fail for one seed in 10^25.
pub const max_attempts = 200

// None of these begins with a vowel, so each can follow "a".
const characters = """
  king queen frog wolf bear fox goat duck hen pig cow cat dog witch giant ghost cook maid duke crab
  toad swan mule troll lion crow mouse rat bee whale monk mole
  """
const moods = "sad shy bold wise vain lazy rude glum smug proud brave tiny rich sly calm jolly"

const things =
  "hat cake ring key pie drum bell boot lamp map wig sock crown spoon kite harp pear broom"

const places = "pond cave barn hill well mill lake road gate wood tower shop farm beach moat"

// A play takes one line from each of these. A word in capitals is a part to be cast.
const plot: List<List<Text>> = [
  ["A MOOD HERO had a THING.", "The MOOD HERO won a THING.", "A MOOD HERO found a THING."],
  ["One night a FOE took it", "But a FOE stole it", "Then a big bad FOE got it"],
  ["and ran off to the PLACE.", "and hid it by the PLACE.", "and sat on it at the PLACE."],
  ["“Give it back!” said the HERO.", "“Stop, thief!” cried the HERO.", "The HERO wept for a week."],
  [
    "The FOE felt very small.",
    "Now they share the THING.",
    "So the FOE ate the THING.",
    "They were wed in May.",
  ],
]

// The same seed always gives the same play. Returns none if no attempt works.
pub fn invent(seed: Int, attempts: Int = max_attempts) -> Play? {
  claim terminates
  claim never panics
  claim if result is some(play) { 1 <= play.par() <= 4 }

  var rng = random.new(seed)
  for _ in 0..attempts {
    if attempt(edit rng) is some(play) { return play }
  }

  none
}

// Returns none if the deal can't fill a part or say a line, or if it leaves nothing to mend.
fn attempt(edit rng: Rng) -> Play? {
  claim if result is some(play) {
    distance(play.opening, play.script.known) <= letters_to_misplace
  }

  known = shuffle_alphabet(edit rng)
  hero = try choose(edit rng, words_of(characters), known)
  foe = try choose(edit rng, words_of(characters).filter(word => word != hero), known)
  mood = try choose(edit rng, words_of(moods), known)
  thing = try choose(edit rng, words_of(things), known)
  place = try choose(edit rng, words_of(places), known)

  var lines = List<Text>()
  for wordings in plot {
    cast = wordings.map(
      line => line
        .replace("HERO", hero)
        .replace("FOE", foe)
        .replace("MOOD", mood)
        .replace("THING", thing)
        .replace("PLACE", place)
    )
    lines.push(try choose(edit rng, cast, known))
  }

  script = try Script.parse(lines.join("\n"), known)
  opening = misdeal(edit rng, script)
  title = "The {capitalize(mood)} {capitalize(hero)}’s {capitalize(thing)}"

  // An attempt that fails here mustn't use up a number, or some saved plays would become others.
  var spare = copy rng
  Play.assemble(title, try spare.choice(Scene.all), script, opening)
}

// Picks one of the words or lines that this division can say.
fn choose(edit rng: Rng, options: [Text], division: Division) -> Text? {
  rng.choice(options.filter(option => Script.parse(option, division) is not none))
}

// Moves a few letters away from the answer, each time taking the worst of several tries.
fn misdeal(edit rng: Rng, script: Script) -> Division {
  claim distance(result, script.known) <= letters_to_misplace

  var division = script.known
  for moved in 0..letters_to_misplace {
    invariant distance(division, script.known) <= moved

    tries = List.filled_by(tries_per_letter, _ => division.after(any_move(edit rng)))
    division = tries.min_by(tried => script.score(tried)) else panic("there were no tries")
  }

  division
}

fn any_move(edit rng: Rng) -> Move {
  Move { letter: u8('A' + rng.below(letter_count)), to: Puppet.all[rng.below(Puppet.all.size)] }
}

fn words_of(text: Str) -> List<Text> { text.words().list().map(word => "{word}") }

fn capitalize(word: Str) -> Text {
  initial = word.first_bytes(1)
  initial.upper_ascii() + word[initial.size..]
}
