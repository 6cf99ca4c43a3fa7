// The box under an article, where a reader gives their verdict on the version that's shown.
import icons { Icon }
import ../../share/reasons { Reason }
import ../../src/library { ArticlePage }
import ../../src/state { Answer }
import ../../src/verdicts { Ballot, Comment, OwnVerdict }
import ./reason_badge { AnswerBadge, ReasonIcon }
import ./sign_in { SignInButton }

pub view Rating(page: ArticlePage, is_current: Bool, ballot: Ballot?) {
  <aside class="card stack rating" aria-label="Your verdict" tabindex="-1">
    <h2>"Did this page help?"</h2>
    if not is_current {
      <p class="muted">
        "This is about version {page.version}, which you've been reading. There's a newer one."
      </p>
    }
    match ballot {
      none => <div><SignInButton label="Sign in to tell us" class="primary"/></div>
      some(own) if own.versions_written.has(page.version) => {
        <p class="muted">"You wrote this version, so that's for others to say."</p>
      }
      some(own) => <ReaderRating page={page} is_current={is_current} verdicts={own.verdicts}/>
    }
  </aside>
}

view ReaderRating(page: ArticlePage, is_current: Bool, verdicts: [OwnVerdict]) {
  live given = verdicts.first_where(verdict => verdict.version == page.version)
  live previous = verdicts.last_where(verdict => verdict.version < page.version)
  var is_changing = false

  fn give(answer: Answer, comment: Comment) {
    await Server.verdicts.give(page.id, page.version, answer, comment)
    @is_changing = false
  }

  if @given is some(given) and not (@is_changing and is_current) {
    <div class="row">
      <p role="status">"Thank you. You said: "<AnswerBadge answer={given.answer}/></p>
      if is_current {
        <button class="small end" on.click={@is_changing = true}>"Change my answer"</button>
      }
    </div>
    if not given.comment.is_blank() { <q class="comment">{given.comment}</q> }
  } else {
    if @previous is some(previous) { <Reminder previous={previous} shown={page.version}/> }
    <Question given={@given} on.answer={await give(value.0, value.1)}/>
  }
}

// The person who complained is the best judge of whether the cure worked.
view Reminder(previous: OwnVerdict, shown: Int) {
  if previous.answer is :failed(reason) and previous.set_aside_by is some(cure) and cure <= shown {
    <p>
      "You marked version {previous.version} “{reason.label}”. Version {cure} was meant to cure that."
    </p>
  }
}

// `given` is the verdict that's being changed, if there is one.
view Question(given: OwnVerdict?, on.answer: (Answer, Comment)) {
  var is_complaining = false

  <div class="row answers">
    <button on.click={await on.answer((:helpful, ""))}><Icon name={icons.thumbs_up}/>"Yes"</button>
    <button aria-expanded={@is_complaining} on.click={@is_complaining = not @is_complaining}>
      <Icon name={icons.thumbs_down}/>
      "No"
    </button>
  </div>
  if @is_complaining {
    <ComplaintForm given={given} on.answer={await on.answer(value)}/>
  }
}

view ComplaintForm(given: OwnVerdict?, on.answer: (Answer, Comment)) {
  fn send(reason: Reason, comment: Comment) { await on.answer((:failed(reason), comment)) }

  // allow(unchecked-edit): nobody else can change this verdict, and the latest one is meant to win.
  <form on.submit={await send(form)}>
    <fieldset name="reason">
      <legend>"What went wrong?"</legend>
      for reason in Reason.all key reason {
        <label class="choice">
          <input
            type="radio"
            name="reason"
            value={reason.name}
            checked={given?.answer == Answer.failed(reason)}
            aria-label={reason.label}
            required
          />
          <span><b>{reason.label}</b><small>{reason.meaning}</small></span>
          <ReasonIcon reason={reason}/>
        </label>
      }
    </fieldset>
    <label>
      "Where did you get stuck? (optional)"
      <textarea name="comment" rows="2" value={given?.comment else ""}></textarea>
    </label>
    <div class="row">
      <button class="primary">"Send"</button>
      <small class="muted">"Writers see what you say, but not your name."</small>
    </div>
  </form>
}
