// How the staff are getting on, in figures and in their own words.
import ../game
import ../rules/calendar
import ../rules/office { returns_due }
import ./week_chart { WeekChart }

type Mood = away | content | slowed | crawling | stopped

const staff: List<Text> = ["Mrs. Hartley", "Dev", "Mr. Voss", "Noor"]

// There's a remark for each of the staff.
table remarks(mood: Mood) -> [Str; 4] {
  :away     => ["", "", "", ""]
  :content  => ["Whatever you're doing, carry on.", "Is something wrong with the server? Feels fine.", "I hadn't noticed you were here.", "Another one filed."]
  :slowed   => ["It's a little sticky today.", "Saving takes a sip of coffee now.", "It was faster on paper.", "Slow, but I can live with it."]
  :crawling => ["Does this have to be this week?", "I click, and then I go for a walk.", "I bill by the hour, but really.", "Still loading. Still loading."]
  :stopped  => ["Nobody can work. Explain.", "Is it down? I think it's down.", "I have found my old adding machine.", "We're all just sitting here."]
}

fn mood_at(tick: Int, work: Int) -> Mood {
  demand = calendar.demand_at(tick)
  if demand == 0 { return :away }
  match 100 * work / demand {
    0..=24 => :stopped
    25..=69 => :crawling
    70..=94 => :slowed
    else => :content
  }
}

pub view OfficePanel() {
  live expected = game.returns_expected

  <section class="panel" aria-labelledby="office-title">
    <header>
      <h2 id="office-title">"The office"</h2>
      if not game.current.is_over() {
        <p class="forecast badge {if @expected < returns_due { "warning" } else { "success" }}">
          if @expected < returns_due {
            "On course for {@expected} of {returns_due} returns"
          } else {
            "On course for all {returns_due} returns"
          }
        </p>
      }
    </header>
    <WeekChart/>
    <Remark/>
  </section>
}

view Remark() {
  live now = game.current.now
  live mood = if game.work_ahead.first() is some(work) { mood_at(@now, work) } else { Mood.away }
  live speaker = @now / (4 * calendar.ticks_per_hour) % staff.size

  <p class="remark">
    if @mood == :away {
      "Everyone has gone home."
    } else {
      <q>{remarks(@mood)[@speaker]}</q> <small>" {staff[@speaker]}"</small>
    }
  </p>
}
