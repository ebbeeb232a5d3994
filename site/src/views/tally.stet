// The three figures that the week is judged by.
import ../game
import ../rules/goals
import ../rules/office

pub view Tally() {
  live at_risk = game.files_at_risk.size
  live gone = goals.files_gone(game.current).size

  <dl class="tally">
    <div><dt>"Files at risk"</dt><dd class.warning={@at_risk > 0}>"{@at_risk}"</dd></div>
    <div><dt>"Lost for good"</dt><dd class.danger={@gone > 0}>"{@gone}"</dd></div>
    <div>
      <dt>"Returns filed"</dt>
      <dd>"{game.current.books.returns_filed()}" <small>" of {office.returns_due}"</small></dd>
    </div>
  </dl>
}
