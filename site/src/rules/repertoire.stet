// The plays, from the easiest to the hardest.
import ./division { Division }
import ./play { Play, Scene }
import ./playwright
import ./script { Script }

pub const written_titles: List<Text> = manuscripts.map(manuscript => manuscript.title)

pub type PlayNumber = Int where it >= 1

// After the written plays come made-up ones, without end. If the playwright gives up, a written
// play is revived.
pub fn play_numbered(number: PlayNumber, attempts: Int = playwright.max_attempts) -> Play {
  claim terminates

  if number > manuscripts.size and playwright.invent(number, attempts) is some(play) { return play }

  manuscripts[(number - 1) % manuscripts.size].to_play() else panic("a written play is spoiled")
}

data Manuscript { title: Text, scene: Scene, opening: Text, known: Text, text: Text }

// Returns none unless the answer gets every word right, and the opening doesn't.
fn Manuscript.to_play(self) -> Play? {
  opening = try Division.parse(@opening)
  script = try Script.parse(@text, try Division.parse(@known))
  Play.assemble(@title, @scene, script, opening)
}

// The build works this out, from the word list as it is today.
const are_all_playable: Bool = manuscripts.all(manuscript => manuscript.to_play() is not none)

pub proof fn every_written_play_is_playable() { claim are_all_playable }

const manuscripts: List<Manuscript> = [
  Manuscript {
    title: "The King and the Frog",
    scene: :pond,
    opening: "EFKMT GIRVZ HJPSY ANOUWX BCDLQ",
    known: "EKMT FGIRVZ JPSY AHNOUWX BCDLQ",
    text: """
      The king met a frog.
      “Kiss me,” it said.
      The king ran home.
      """,
  },
  Manuscript {
    title: "The Owl in Love",
    scene: :night,
    opening: "BGJLOP CQVWY AIKSX DEMNR FHTUZ",
    known: "BFGJLOP ACNQVWY IKSX DEMR HTUZ",
    text: """
      An owl fell in love
      with the moon.
      She sang to it all night.
      It was a lamp.
      """,
  },
  Manuscript {
    title: "A Wolf Comes to Tea",
    scene: :forest,
    opening: "BSUXY CFMRV EGIJOZ DKNQT AHLPW",
    known: "BSUXY FMRV GIJOTZ CDEKNQ AHLPW",
    text: """
      A wolf came to tea.
      “What big teeth you have!”
      He ate the jam and the cake.
      Then he ate the cook.
      """,
  },
  Manuscript {
    title: "The Ship’s Cat",
    scene: :sea,
    opening: "ADLPZ CJMTU BNOSWY EFKQX GHIRV",
    known: "ALPZ CJRTU BDFNOSWY EKMQX GHIV",
    text: """
      The ship hit a rock.
      “Save the gold!” cried the crew.
      “Save the rum!” cried the mate.
      But the cat took the boat,
      the map and all of the fish.
      """,
  },
  Manuscript {
    title: "The Dragon’s Cold",
    scene: :hills,
    opening: "HOTVY BCNQW APRUX EIKLM DFGJSZ",
    known: "HOVY BNQW CPRSUX EFIKLM ADGJTZ",
    text: """
      A dragon had a bad cold,
      and his fire went out.
      A bold girl rode up the hill
      with a pot of hot soup.
      Now they run an inn.
      """,
  },
  Manuscript {
    title: "The Shy Ghost",
    scene: :hall,
    opening: "AIJLTX HMPRV DKOYZ BFGNW CEQSU",
    known: "AJLNPTX HIMUVY DKOZ BFGRW CEQS",
    text: """
      A shy ghost hid in the hall.
      “Boo,” he said, “if you do not mind.”
      The queen gave a yawn.
      The dog did not bark.
      The maid put him in the wash
      and hung him out to dry.
      """,
  },
  Manuscript {
    title: "The Goat Who Ate the Play",
    scene: :farm,
    opening: "BMOQSU ACDPX FJNWY ILRTV EGHKZ",
    known: "GKMQSU ADOPX FJRWY BILTV CEHNZ",
    text: """
      Our goat got hold of the play.
      She ate act one. She ate act two.
      She bit the hero on the leg
      and wore his wig to bed.
      The pig and the hen hid one page.
      Here it is. It says: the end.
      """,
  },
]
