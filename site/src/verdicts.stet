// The words for each result, and the icon for each verdict. A verdict's color comes from its class
// in style.css.
import icons { Icon }
import ../../src/marking { Verdict }
import ../../src/results { Attendance }

pub table label_of(verdict: Verdict) -> Str {
  :right      => "Right"
  :followed   => "Followed from a slip"
  :wrong      => "Wrong"
  :revealed   => "Revealed"
  :unanswered => "Not answered"
}

pub table attendance_label(attendance: Attendance) -> Str {
  :started     => "Started"
  :not_started => "Not started"
  :absent      => "Absent"
}

pub view VerdictIcon(verdict: Verdict) {
  match verdict {
    :right => <Icon name={icons.check}/>
    :followed => <Icon name={icons.corner_down_right}/>
    :wrong => <Icon name={icons.x}/>
    :revealed => <Icon name={icons.eye}/>
    :unanswered => <Icon name={icons.minus}/>
  }
}

pub view VerdictLabel(verdict: Verdict) {
  <span class="verdict is-{verdict.name}"><VerdictIcon verdict={verdict}/>{label_of(verdict)}</span>
}

pub view CreditNote() {
  <span class="badge success">"Credited by the examiner"</span>
}

pub view VerdictKey() {
  <p class="row verdict-key">
    for verdict in Verdict.all key verdict { <VerdictLabel verdict={verdict}/> }
  </p>
}
