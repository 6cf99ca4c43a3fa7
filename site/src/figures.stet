// The figures that both the ranking and an article's report show.
import icons { Icon }
import ../../src/feedback { Score, Tally }
import ../../src/ranking { RankedArticle }
import ./reason_badge { ReasonIcon }

pub view Tallies(article: RankedArticle) {
  <span class="tallies">
    match article.health {
      :not_rated => <span class="muted">"Not rated yet"</span>
      :clear => <span class="muted">"All clear"</span>
      :has_complaints => for tally in article.tallies { <TallyBadge tally={tally}/> }
    }
  </span>
}

view TallyBadge(tally: Tally) {
  is_flagged = tally.raised_again > 0

  <span class="badge" class.danger={is_flagged}>
    if is_flagged { <Icon name={icons.flag}/> } else { <ReasonIcon reason={tally.reason}/> }
    "{tally.reason.label} {tally.standing}"
  </span>
}

pub view ScoreBar(score: Score) {
  if score.verdicts == 0 {
    <span class="score muted">"No verdicts yet"</span>
  } else {
    percent = 100.0 * F64(score.helpful) / F64(score.verdicts)
    <span class="score">
      <span class="track"><span class="fill" style.width="{percent}%"></span></span>
      "{score.helpful} of {score.verdicts}"
    </span>
  }
}
