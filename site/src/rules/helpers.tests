import ./division { Division }
import ./play { Play }
import ./repertoire { play_numbered, written_titles }

pub fn deal(groups: Str) -> Division { Division.parse(groups) else panic("that isn't a division") }

pub fn in_order() -> Division { deal("ABCDE FGHIJ KLMNO PQRST UVWXYZ") }

// KING and FROG have the same fingering here, and no other word has it.
pub fn bewitched() -> Division { deal("ABCDEHJLMPQSTUVWXYZ FK IR NO G") }

pub fn written_plays() -> List<Play> {
  List.filled_by(written_titles.size, at => play_numbered(at + 1))
}
