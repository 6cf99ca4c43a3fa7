// Whether the complaints that a rewrite was meant to cure have really gone away.
import ../../share/reasons { Reason }
import ../../src/feedback { CureResult }
import ./reason_badge { ReasonIcon }

// Draws the latest cure for each reason. `results` has the newest first.
pub view LatestCures(results: [CureResult]) {
  live latest = Reason.all.filter_map(reason => results.first_where(it => it.reason == reason))

  if @latest.is_empty() {
    <p class="muted">"No rewrite has ticked a reason yet."</p>
  } else {
    <ul class="cures">
      for cure in @latest.sorted_by(it => it.outcome is not :raised_again) {
        <li class="card" class.failed={cure.outcome is :raised_again}>
          <div class="row">
            <ReasonIcon reason={cure.reason}/>
            <b>{cure.reason.label}</b>
            <span class="end"><Outcome cure={cure}/></span>
          </div>
          <p>
            "Version {cure.version} set aside {cure.set_aside.with_noun("complaint", "complaints")}."
          </p>
          <p>{evidence(cure)}</p>
        </li>
      }
    </ul>
  }
}

pub view Outcome(cure: CureResult) {
  match cure.outcome {
    :untested => <span class="status">"Untested"</span>
    :too_early => <span class="status">"Too early to tell"</span>
    :held => <span class="status success">"Held"</span>
    :raised_again => <span class="status danger">"Raised again"</span>
  }
}

pub fn evidence(cure: CureResult) -> Text {
  if cure.verdicts == 0 { return "No verdict has tested it." }
  "{cure.raised_again} of {cure.verdicts.with_noun("later verdict", "later verdicts")} raised it again."
}
