// Each reason has the same icon on every screen.
import icons { Icon }
import ../../share/reasons { Reason }
import ../../src/state { Answer }

pub view ReasonIcon(reason: Reason) {
  match reason {
    :outdated => <Icon name={icons.calendar_x}/>
    :unclear => <Icon name={icons.cloud_fog}/>
    :missing_step => <Icon name={icons.footprints}/>
    :did_not_work => <Icon name={icons.unplug}/>
    :off_topic => <Icon name={icons.signpost}/>
  }
}

pub view ReasonBadge(reason: Reason) {
  <span class="badge"><ReasonIcon reason={reason}/>{reason.label}</span>
}

pub view AnswerBadge(answer: Answer) {
  match answer {
    :helpful => <span class="badge success"><Icon name={icons.thumbs_up}/>"Helpful"</span>
    :failed(reason) => <ReasonBadge reason={reason}/>
  }
}
