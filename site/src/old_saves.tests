// What earlier versions of the page saved and sent, oldest first. All of it has to open as it did.
import json
import test_tabs { open_blank_tab }
import ./driver {
  Silence, choose_own_play, listings, notices, open_on, own_plays, tally, title, trays,
}
import ./loudspeaker { Loudspeaker }
import ./rules/helpers { deal, titled }
import ./rules/link

with test_tabs, Loudspeaker = Silence {}

const first_version_save = `{"current":1,"plays":[[1,{"title":"The King and the Frog",`
  + `"division":{"owners":["owl","frog","frog","frog","mouse","fox","fox","owl","fox",`
  + `"king","mouse","frog","mouse","owl","owl","king","mouse","fox","king","mouse","owl",`
  + `"fox","owl","owl","king","fox"]},"best":3}]]}`

test "the first version's letters and stars open as they were" {
  tab = open_on(:mouse, save: first_version_save)
  expect trays(tab) == "EKMQT FGIRVZ JPSY AHNOUWX BCDL" and notices(tab).is_empty()
  expect listings(tab)[0] == "1. The King and the Frog ★★★"
}

test "a link that the first version sent still opens" {
  expect link.unpack("eyJ0aXRsZSI6IkEgVHJpZmxlIiwic2NlbmUiOiJwb25kIiwic2NyaXB0IjoiVHJlYXN1cmUhIn0")
    == some(titled("Treasure!"))
}

// These are from before a word could have an apostrophe in it.
data OldPlay {
  title: Text,
  fingerprint: Text,
  draft: Text,
  link: Text,
  opening: Text,
  as_left: Text,
}

// The last has apostrophes of both kinds, in its title and around its words.
const old_plays: List<OldPlay> = [
  OldPlay {
    title: "For Maya",
    fingerprint: "14aa58388b7d9104178e574550f766f64c67d990ebf79c2da9735a850753aad0",
    draft: `{"title":"For Maya","scene":"hall","script":"Happy birthday, Maya!\nThe cat ate your cake.\nWe are very sorry.\nLove from Dad and Oscar."}`,
    link: "/#eyJ0aXRsZSI6IkZvciBNYXlhIiwic2NlbmUiOiJoYWxsIiwic2NyaXB0IjoiSGFwcHkgYmlydGhkYXksIE1heWEhXG5UaGUgY2F0IGF0ZSB5b3VyIGNha2UuXG5XZSBhcmUgdmVyeSBzb3JyeS5cbkxvdmUgZnJvbSBEYWQgYW5kIE9zY2FyLiJ9",
    opening: "EHKLP BFGQX JMNZ ACORSTUY DIVW",
    as_left: "EHKP BFGLQTX AJMNZ ORSUY CDIVW",
  },
  OldPlay {
    title: "A Trifle",
    fingerprint: "3a1eb0cf7dcc7cbfb48996bf2b39f4bc64cfb60c85b787b6eb85769ae89af44c",
    draft: `{"title":"A Trifle","scene":"pond","script":"'Tis the dogs' dinner."}`,
    link: "/#eyJ0aXRsZSI6IkEgVHJpZmxlIiwic2NlbmUiOiJwb25kIiwic2NyaXB0IjoiJ1RpcyB0aGUgZG9ncycgZGlubmVyLiJ9",
    opening: "FJWYZ BDKSV AGIMNRT EHOPX CLQU",
    as_left: "AFJRSWYZ BDKV GIMN EHOPX CLQTU",
  },
  OldPlay {
    title: "Dad's Dogs",
    fingerprint: "b8118ed31d691e881eafb7aad00d1cd6c08c7eda2841b01f5d2b972e33867262",
    draft: `{"title":"Dad's Dogs","scene":"farm","script":"’Tis the ‘dogs’ dinner."}`,
    link: "/#eyJ0aXRsZSI6IkRhZCdzIERvZ3MiLCJzY2VuZSI6ImZhcm0iLCJzY3JpcHQiOiLigJlUaXMgdGhlIOKAmGRvZ3PigJkgZGlubmVyLiJ9",
    opening: "FJWYZ BDKSV AGIMNRT EHOPX CLQU",
    as_left: "AFJRSWYZ BDKV GIMN EHOPX CLQTU",
  },
]

fn OldPlay.entry(self) -> Text {
  division = json.encode(deal(@as_left))
  "\"{@fingerprint}\":\{\"title\":\"{@title}\",\"division\":{division},\"best\":3}"
}

test "old saves and links open as they were left, and are listed once with their stars" {
  set_time_limit(120s)
  tab = open_blank_tab()
  entries = old_plays.map(play => play.entry()).join(",")
  tab.store(:local, "progress", "\{\"current\":1,\"plays\":[],\"own_plays\":\{{entries}}}")
  for place, play in old_plays {
    tab.store(:local, "script/{play.fingerprint}", "\{\"draft\":{play.draft},\"place\":{place}}")
  }

  tab.visit("/")
  is_by_link = each(false, true)
  for place, play in old_plays {
    if is_by_link { tab.visit(play.link) } else { choose_own_play(tab, old_plays.size - place) }
    expect title(tab) == play.title and trays(tab) == play.as_left
    expect tally(tab)[1] == "4 letters moved, par 4"
    tab.click("Start over")
    expect trays(tab) == play.opening
  }

  expect own_plays(tab) == ["Dad's Dogs ★★★", "A Trifle ★★★", "For Maya ★★★"]
}
