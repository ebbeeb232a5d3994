// The page's keys, and the dialog that explains how everything works.
import widgets/dialog
import widgets/shortcuts { Command }
import ../game { Speed }
import ../rules/plan { Job }
import ./primer { Primer }

pub type Action = toggle_clock | run_at(Speed) | help

pub const commands: List<Command<Action>> = [
  Command { id: Action.toggle_clock, label: "Run or pause", keys: "p" },
  Command { id: Action.run_at(:slow), label: "Run at 1×", keys: "1" },
  Command { id: Action.run_at(:fast), label: "Run at 3×", keys: "2" },
  Command { id: Action.run_at(:fastest), label: "Run at 10×", keys: "3" },
  Command { id: Action.help, label: "Show this help", keys: "?" },
]

pub fn run(chosen: Action) {
  match chosen {
    :toggle_clock => game.toggle_clock()
    :run_at(speed) => game.run_at(speed)
    :help => game.open(:help)
  }
}

table purpose(job: Job) -> Str {
  :rebuild => "fills a new disk and rewrites known bad spots. It reads each stripe first, and may get a shock."
  :check   => "reads every stripe in turn, so that the rebuild hears of bad spots in time. It's the quickest job."
  :backup  => "restores what's unreadable. Then it copies the files under “Back up first”, and then the least protected stripes that have no copy."
}

pub view Help() {
  <dialog.Dialog class="broad" aria-labelledby="help-title" on.close={game.close()}>
    <div class="stack">
      <h2 id="help-title">"How it works"</h2>
      <Primer/>
      <ul>
        for job in Job.all { <li><b>{job.label}</b> " {purpose(job)}"</li> }
        <li>
          <b>"The staff"</b>
          " get what's left. Lost pieces slow them a little, and an unreadable working file slows them more."
        </li>
        <li>
          <b>"Point at a disk"</b>
          " to see what it would take with it, and press it to replace it. Press a stripe to look inside."
        </li>
        <li>
          <b>"Rebuild sooner"</b>
          ", in the list of files, moves a file's stripes ahead of others with as much to spare, until you untick it. "
          "Stripes with less to spare still go first, and the rebuild gets no extra time. "
          "Look under All for a file that isn't at risk."
        </li>
        <li>
          <b>"A post-mortem"</b>
          " says what took each piece of a file that's lost for good, and when it passed saving. "
          "Open it from the file's inspector, or from its name in the report. "
          "Bad spots that no read has found are told only once the week is over."
        </li>
        <li>
          <b>"Go back"</b>
          " returns to any earlier moment, and drops your moves from then on. The same mishaps lie ahead. "
          "A post-mortem's Try again offers two hours before the file passed saving. "
          "Either makes the week practice, which doesn't change your best stars."
        </li>
      </ul>
      <shortcuts.Sheet commands={commands}/>
      <footer class="sticky-footer"><button on.click={game.close()}>"Close"</button></footer>
    </div>
  </dialog.Dialog>
}
