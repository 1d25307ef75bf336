import ./division { Division }
import ./draft { Draft }
import ./play { Play }
import ./repertoire { play_numbered, written_titles }

pub fn deal(groups: Str) -> Division { Division.parse(groups) else panic("that isn't a division") }

pub fn in_order() -> Division { deal("ABCDE FGHIJ KLMNO PQRST UVWXYZ") }

// KING and FROG have the same fingering here, and no other word has it.
pub fn bewitched() -> Division { deal("ABCDEHJLMPQSTUVWXYZ FK IR NO G") }

pub fn written_plays() -> List<Play> {
  List.filled_by(written_titles.size, at => play_numbered(at + 1))
}

pub fn titled(script: Str) -> Draft { Draft { title: "A Trifle", scene: :pond, script } }

pub const maya = Draft {
  title: "For Maya",
  scene: :hall,
  script: """
    Happy birthday, Maya!
    The cat ate your cake.
    We are very sorry.
    Love from Dad and Oscar.
    """,
}

pub const molly = titled("Molly and Lolly met a hippopotamus.")

pub const teapot =
  titled("I'm a little teapot, short and stout.\nHere is my handle, here is my spout.")

// This has as many guests as a play may, and apostrophes of both kinds.
pub const late = titled("""
  Don't be late, Maya!
  Dad's cake can't wait.
  You’re the best, so don’t forget.
  """)

// The list has ITS, LETS and ILL.
pub const birthday = titled("It's your birthday, Maya!\nLet's have cake.\nI'll see you soon.")

// This is at the limits of its title, its words and its lines.
pub const bears = Draft {
  title: "Goldilocks and the Three Very Sad Bears!",
  scene: :forest,
  script: """
    Three bears went out for a long walk.
    A girl came in and ate the soup.
    She sat on a chair and it broke.
    She went up to bed and fell asleep.
    Then the bears came home.
    “Who is that in my bed?”
    Goldilocks woke up and ran far, far away,
    and she did not come back for her hat.
    """,
}
