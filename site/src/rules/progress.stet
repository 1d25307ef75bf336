// What's remembered from one visit to the next.
import json { Json }
import ./alphabet { Letter, letter_count }
import ./division { Division }
import ./repertoire { PlayNumber, written_titles }
import ./stars { Stars }

// The title is kept so that a made-up play can be listed without being made up again.
pub data Entry { title: Text, division: Division, best: Stars = 0 }

// A play that the player wrote goes by its draft's fingerprint.
pub type PlayId = numbered(PlayNumber) | own(fingerprint: Text)

// This is saved as JSON, so its fields' names and shapes are those of every player's save. The
// first saves had only `current` and `plays`, and own plays were added beside them so that those
// still open. Other code goes by PlayId, through the methods below.
pub data Progress {
  current: PlayNumber = 1,
  plays: Map<PlayNumber, Entry> = Map(),
  // If this is set, it was on more lately than `current`.
  current_own: Text? = none,
  own_plays: Map<Text, Entry> = Map(),
}

pub Progress is Json

pub data Listing { key number: PlayNumber, title: Text, best: Stars }

pub fn Progress.last_on(self) -> PlayId {
  if @current_own is some(fingerprint) { :own(fingerprint) } else { :numbered(@current) }
}

pub fn Progress.entry(self, id: PlayId) -> Entry? {
  match id {
    :numbered(number) => @plays.get(number)
    :own(fingerprint) => @own_plays.get(fingerprint)
  }
}

pub fn Progress.best(self, id: PlayId) -> Stars {
  claim match @entry(id) {
    some(entry) => result == entry.best
    none => result == 0
  }

  @entry(id)?.best else 0
}

// `before` is how the tab's letters stood before its move. Another tab may have saved others since.
pub fn Progress.record(edit self, id: PlayId, entry: Entry, before: Division) {
  spec earlier = ((old self).entry(id) else entry).division

  claim @best(id) == max(old @best(id), entry.best)
  claim every other: PlayId { other == id or @best(other) == (old self).best(other) }

  // A letter that moved is saved where it went, and every other stays as it was saved.
  claim @entry(id) is some(kept) and kept.title == entry.title and every letter: Letter {
    kept.division.owner(letter)
      == if entry.division.owner(letter) == before.owner(letter) {
        earlier.owner(letter)
      } else {
        entry.division.owner(letter)
      }
  }

  // No other play is touched, added or dropped.
  claim @last_on() == id
  claim every other: PlayId { other == id or @entry(other) == (old self).entry(other) }

  var division = @entry(id)?.division else entry.division
  for at in 0..letter_count {
    if entry.division.owners[at] != before.owners[at] {
      division.owners[at] = entry.division.owners[at]
    }
  }

  merged = Entry { title: entry.title, division, best: max(@best(id), entry.best) }
  match id {
    :numbered(number) => {
      @current = number
      @current_own = none
      @plays[number] = merged
    }
    :own(fingerprint) => {
      @current_own = fingerprint
      @own_plays[fingerprint] = merged
    }
  }
}

pub fn Progress.forget(edit self, fingerprint: Str) {
  claim every id: PlayId {
    @entry(id) == if id == :own(fingerprint) { none } else { (old self).entry(id) }
  }

  claim @last_on() == (old self).last_on()

  _ = @own_plays.swap_remove(fingerprint)
}

pub spec fn times_listed(listings: [Listing], number: PlayNumber) -> Int {
  listings.count(listing => listing.number == number)
}

// All the written plays, and then the made-up ones that have been opened.
pub fn Progress.playbill(self) -> List<Listing> {
  claim every number: PlayNumber {
    times_listed(result, number) == Int(number <= written_titles.size or @plays.has(number))
  }

  claim every listing in result { listing.best == @best(:numbered(listing.number)) }

  var listings = List<Listing>()
  for at, title in written_titles {
    invariant every number: PlayNumber { times_listed(listings, number) == Int(number <= at) }

    listings.push(Listing { number: at + 1, title, best: @best(:numbered(at + 1)) })
  }

  for number, entry in @plays {
    invariant every other: PlayNumber {
      times_listed(listings, other)
        == Int(other <= written_titles.size or (@plays.has(other) and not _rest.has(other)))
    }

    if number > written_titles.size {
      listings.push(Listing { number, title: entry.title, best: entry.best })
    }
  }

  listings
}

// The first made-up play that hasn't been opened.
pub fn Progress.unseen_play(self) -> PlayNumber {
  claim result > written_titles.size and not @plays.has(result)
  claim every earlier: PlayNumber {
    if written_titles.size < earlier < result { @plays.has(earlier) }
  }

  var number = written_titles.size + 1
  while @plays.has(number) { number += 1 }
  number
}
