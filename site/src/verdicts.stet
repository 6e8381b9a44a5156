// The words and the icon for each verdict. Its color comes from its class in style.css.
import icons { Icon }
import ../../src/marking { Verdict }

pub table label_of(verdict: Verdict) -> Str {
  :right      => "Right"
  :followed   => "Followed from a slip"
  :wrong      => "Wrong"
  :revealed   => "Revealed"
  :unanswered => "Not answered"
}

pub view VerdictIcon(verdict: Verdict) {
  match verdict {
    :right => <Icon name={icons.check}/>
    :followed => <Icon name={icons.corner_down_right}/>
    :wrong => <Icon name={icons.x}/>
    :revealed => <Icon name={icons.eye}/>
    :unanswered => <Icon name={icons.minus}/>
  }
}

pub view VerdictLabel(verdict: Verdict) {
  <span class="verdict is-{verdict.name}"><VerdictIcon verdict={verdict}/>{label_of(verdict)}</span>
}

pub view VerdictKey() {
  <p class="row verdict-key">
    for verdict in Verdict.all key verdict { <VerdictLabel verdict={verdict}/> }
  </p>
}
