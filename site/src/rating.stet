// The box under an article, where a reader gives their verdict on the version that they read.
import icons { Icon }
import ../../share/reasons { Reason }
import ../../src/library { ArticlePage }
import ../../src/state { Answer }
import ../../src/verdicts { Ballot, Comment, OwnVerdict }
import ./complaint_parts { QuotedComment, Withdrawn }
import ./reason_badge { AnswerBadge, ReasonIcon }
import ./sign_in { SignInButton }

// `seen` has the versions that this tab has shown, and `latest` is the current one.
pub view Rating(page: ArticlePage, seen: [Int], latest: Int, ballot: Ballot?) {
  <aside class="card stack rating" aria-label="Your verdict" tabindex="-1">
    <h2>"Did this page help?"</h2>
    if ballot?.is_own_article == true {
      <p class="muted">"You've saved a version of this article, so that's for others to say."</p>
    } else if ballot is some(own) {
      <VersionChoice page={page} seen={seen} latest={latest} ballot={own}/>
    } else {
      if page.version < latest { <Replaced version={page.version}/> }
      <div><SignInButton label="Sign in to tell us" class="primary"/></div>
    }
  </aside>
}

view Replaced(version: Int) {
  <p class="muted">
    "This is about version {version}, which you've been reading. There's a newer one."
  </p>
}

// If the tab has shown several versions since their last verdict, only the reader knows which they
// followed. So none is chosen for them.
view VersionChoice(page: ArticlePage, seen: [Int], latest: Int, ballot: Ballot) {
  live done_with = ballot.verdicts.map(it => it.version).max() else 0
  live earlier = seen.filter(version => @done_with < version < page.version)
  var chosen: Int? = none

  if not @earlier.is_empty() {
    <fieldset>
      <legend>"Which version did you read?"</legend>
      for version in @earlier + [page.version] {
        detail = if version == page.version {
          "The rewrite that's shown above."
        } else {
          "You had this open before it was rewritten."
        }
        <label class="choice">
          <input
            type="radio"
            name="version"
            value="{version}"
            checked={@chosen == version}
            aria-label="Version {version}"
            on.change={@chosen = version}
          />
          <span><b>"Version {version}"</b><small>{detail}</small></span>
        </label>
      }
    </fieldset>
    if @chosen is none { return }
  }

  rated = @chosen else page.version

  if rated < latest { <Replaced version={rated}/> }
  <ReaderRating
    key={rated}
    id={page.id}
    version={rated}
    is_current={rated == latest}
    verdicts={ballot.verdicts}
  />
  if @earlier.is_empty() and rated < page.version {
    <div><button on.click={@chosen = none}>"Rate version {page.version} too"</button></div>
  }
}

view ReaderRating(id: Text, version: Int, is_current: Bool, verdicts: [OwnVerdict]) {
  live given = verdicts.first_where(verdict => verdict.version == version)
  live previous = verdicts.last_where(verdict => verdict.version < version)
  var is_changing = false

  fn give(answer: Answer, comment: Comment) {
    await Server.verdicts.give(id, version, answer, comment)
    @is_changing = false
  }

  if @given is some(given) and not (@is_changing and is_current) {
    <div class="row">
      <p role="status">"Thank you. You said: "<AnswerBadge answer={given.answer}/></p>
      if given.is_withdrawn { <Withdrawn/> }
      if is_current {
        <button class="small end" on.click={@is_changing = true}>"Change my answer"</button>
      }
    </div>
    <QuotedComment comment={given.comment}/>
  } else {
    if @previous is some(previous) { <Reminder previous={previous} shown={version}/> }
    <Question given={@given} on.answer={await give(value.0, value.1)}/>
  }
}

// The person who complained is the best judge of whether the cure worked.
view Reminder(previous: OwnVerdict, shown: Int) {
  if previous.answer is :failed(reason) and previous.set_aside_by is some(cure) and cure <= shown {
    <p>
      "You marked version {previous.version} “{reason.label}”. Version {cure} was meant to cure that."
    </p>
  } else {
    <p>"You rated version {previous.version}. This is about version {shown}."</p>
  }
}

// `given` is the verdict that's being changed, if there is one.
view Question(given: OwnVerdict?, on.answer: (Answer, Comment)) {
  var is_complaining = false

  <div class="row answers">
    <button on.click={await on.answer((:helpful, ""))}><Icon name={icons.thumbs_up}/>"Yes"</button>
    <button aria-expanded={@is_complaining} on.click={@is_complaining = not @is_complaining}>
      <Icon name={icons.thumbs_down}/>
      "No"
    </button>
  </div>
  if @is_complaining {
    <ComplaintForm given={given} on.answer={await on.answer(value)}/>
  }
}

view ComplaintForm(given: OwnVerdict?, on.answer: (Answer, Comment)) {
  fn send(reason: Reason, comment: Comment) { await on.answer((:failed(reason), comment)) }

  // allow(unchecked-edit): nobody else can change this verdict, and the latest one is meant to win.
  <form on.submit={await send(form)}>
    <fieldset name="reason">
      <legend>"What went wrong?"</legend>
      for reason in Reason.all key reason {
        <label class="choice">
          <input
            type="radio"
            name="reason"
            value={reason.name}
            checked={given?.answer == Answer.failed(reason)}
            aria-label={reason.label}
            required
          />
          <span><b>{reason.label}</b><small>{reason.meaning}</small></span>
          <ReasonIcon reason={reason}/>
        </label>
      }
    </fieldset>
    <label>
      "Where did you get stuck? (optional)"
      <textarea name="comment" rows="2" value={given?.comment else ""}></textarea>
    </label>
    <div class="row">
      <button class="primary">"Send"</button>
      <small class="muted">"Writers see what you say and when, but not your name."</small>
    </div>
  </form>
}
