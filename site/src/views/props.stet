// The prop cupboard. Each line of props.txt has a picture, and then the words that call for it.
import ../rules/alphabet { Word }

const inventory: Str = embed "props.txt"
const props: List<Prop> = parse_props(inventory)

data Prop { word: Text, picture: Text }

fn parse_props(text: Str) -> List<Prop> {
  text.lines().flat_map(line => {
    pieces = line.words().list()
    pieces[1..].map(word => Prop { word: word.upper_ascii(), picture: pieces[0] })
  })
}

pub fn prop_for(word: Word) -> Text? {
  prop = try props.first_where(it => it.word == word)
  prop.picture
}
