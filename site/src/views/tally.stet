// The three figures that the week is judged by.
import ../rules/goals { Score }
import ../rules/office

pub view Tally(score: Score) {
  <dl class="tally">
    <div><dt>"Files at risk"</dt><dd class.warning={score.at_risk > 0}>"{score.at_risk}"</dd></div>
    <div><dt>"Lost for good"</dt><dd class.danger={score.lost > 0}>"{score.lost}"</dd></div>
    <div>
      <dt>"Returns filed"</dt>
      <dd>"{score.returns}" <small>" of {office.returns_due}"</small></dd>
    </div>
  </dl>
}
