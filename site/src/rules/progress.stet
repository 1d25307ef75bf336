// What's remembered from one visit to the next.
import json { Json }
import ./division { Division }
import ./repertoire { PlayNumber, written_titles }
import ./stars { Stars }

// The title is kept so that a made-up play can be listed without being made up again.
pub data Entry { title: Text, division: Division, best: Stars = 0 }

pub data Progress { current: PlayNumber = 1, plays: Map<PlayNumber, Entry> = Map() }
pub Progress is Json

pub data Listing { key number: PlayNumber, title: Text, best: Stars }

pub fn Progress.best(self, number: PlayNumber) -> Stars { @plays.get(number)?.best else 0 }

pub fn Progress.record(edit self, number: PlayNumber, entry: Entry) {
  claim @best(number) == max(old @best(number), entry.best)
  claim every other: PlayNumber { other == number or @best(other) == (old self).best(other) }

  @current = number
  @plays[number] = Entry { ..entry, best: max(@best(number), entry.best) }
}

// All the written plays, and then the made-up ones that have been opened.
pub fn Progress.playbill(self) -> List<Listing> {
  var listings = List<Listing>()
  for at, title in written_titles {
    listings.push(Listing { number: at + 1, title, best: @best(at + 1) })
  }

  for number, entry in @plays {
    if number > written_titles.size {
      listings.push(Listing { number, title: entry.title, best: entry.best })
    }
  }

  listings
}

// The first made-up play that hasn't been opened.
pub fn Progress.unseen_play(self) -> PlayNumber {
  var number = written_titles.size + 1
  while @plays.has(number) { number += 1 }
  number
}
