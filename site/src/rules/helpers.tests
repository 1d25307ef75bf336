import ./division { Division }

pub fn deal(groups: Str) -> Division { Division.parse(groups) else panic("that isn't a division") }

pub fn in_order() -> Division { deal("ABCDE FGHIJ KLMNO PQRST UVWXYZ") }

// KING and FROG have the same fingering here, and no other word has it.
pub fn bewitched() -> Division { deal("ABCDEHJLMPQSTUVWXYZ FK IR NO G") }
