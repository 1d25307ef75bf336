// The newspaper's verdict on a finished performance.
import ../rules/performance { Performance }
import ../rules/stars { Stars, Tally, max_stars }
import ../state/director
import ../state/manager
import ../state/show
import ./script_page { wording }

pub table headline(earned: Stars) -> Str {
  0    => "Audience baffled"
  1    => "So very nearly"
  2    => "Word perfect!"
  else => "A triumph!"
}

pub view Review() {
  // On a small screen the review is out of sight, so go to it once the roses have landed.
  task come_into_view {
    await sleep(2.5s)
    Window.scroll_into_view("review")
  }

  earned = show.tally.stars()

  <article id="review" class="review">
    <small>"The Thimble Times"</small>
    <h3>{headline(earned)} " " <StarRow earned={earned}/></h3>
    <p>{verdict(show.current, show.tally)}</p>
    <div class="buttons">
      <button on.click={director.switch_to(:rehearse)}>"Back to rehearsal"</button>
      <button on.click={director.from_the_top()}>"Encore"</button>
      <button class.primary={earned > 0} on.click={manager.put_on_next()}>"Next play"</button>
    </div>
  </article>
}

pub view StarRow(earned: Stars) {
  <span class="stars" role="img" aria-label="{earned} of {max_stars} stars">
    {"★".repeat(earned) + "☆".repeat(max_stars - earned)}
  </span>
}

fn verdict(finished: Performance, tally: Tally) -> Text {
  if tally.right < tally.words {
    return "The troupe got {tally.right} of {tally.words} words right.{complaints(finished)}"
  }

  praise = "Every word was right, with {tally.letters_moved.with_noun("letter", "letters")} moved."
  if tally.stars() == max_stars {
    praise
  } else {
    "{praise} Do it with {tally.par} for a third star."
  }
}

fn complaints(finished: Performance) -> Text {
  outcomes = finished.outcomes()
  var text = ""
  if outcomes.find(:mixed_up) is some(at) {
    text.add(
      " We were promised {finished.script.cues[at].word}, and got {wording(finished.spoken[at].word)}."
    )
  }

  slips = outcomes.count(outcome => outcome == :slipped)
  if slips > 0 {
    text.add(" A finger slipped in {slips.with_noun("word", "words")}.")
  }

  text
}
