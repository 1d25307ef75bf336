// The words that compete for one run of taps.
import ../rules/alphabet { Word }
import ../rules/division { Puppet }
import ../rules/word_list { rank_of }
import ../state/playhouse

pub view Rivals(taps: [Puppet], wanted: Word?) {
  words = playhouse.troupe.rivals(playhouse.division, taps)

  <div class="rivals">
    <h3>"Rivals for " <Taps taps={taps}/></h3>
    if words.is_empty() {
      <p>"No word has these taps, so the troupe can only mumble."</p>
    } else {
      <small>"The most common one is spoken."</small>
      <ol tabindex="0" aria-label="Rivals, by rank">
        for at, word in words key word {
          <li class.spoken={at == 0} class.wanted={wanted == some(word)}>
            {word}
            <small>
              if rank_of(word) is some(rank) { " #{rank}" } else { " guest" }
            </small>
          </li>
        }
      </ol>
    }
  </div>
}

pub view Taps(taps: [Puppet]) {
  <span class="taps">
    for at, puppet in taps key at { <span class="tap of-{puppet.name}">"{puppet.number}"</span> }
  </span>
}
