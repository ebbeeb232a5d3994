// What stopped the clock. The banner scrolls away, so a phone has this at its foot as well.
import icons { Icon }
import ../game
import ../rules/journal { Event }
import ../rules/losses { Losses }
import ./wording

pub view AlarmStrip() {
  if game.is_alarmed {
    <div class="alarm-strip">
      <Icon name={icons.triangle_alert}/>
      <p>{worst_first(game.alarms, game.current.new_losses)}</p>
    </div>
  }
}

pub fn full_text(alarms: [Event], lost: Losses) -> Text {
  (alarms.map(alarm => alarm.text()) + loss_sentences(lost, most: 5)).join(" ")
}

// The strip cuts off what doesn't fit, so a failure and the files lost for good lead.
fn worst_first(alarms: [Event], lost: Losses) -> Text {
  failures = alarms.filter(alarm => alarm is :disk_failed(_)).map(alarm => alarm.text())
  others = alarms.filter(alarm => alarm is not :disk_failed(_)).map(alarm => alarm.text())
  (failures + loss_sentences(lost, most: 2) + others).join(" ")
}

// One failure can take many files, so each group shares a sentence.
fn loss_sentences(lost: Losses, most: Int) -> List<Text> {
  var sentences = List<Text>()
  if not lost.gone.is_empty() {
    sentences.push("Lost for good: {wording.names_of(lost.gone, most: most)}.")
  }

  if not lost.on_tape.is_empty() {
    sentences.push("Unreadable, but on tape: {wording.names_of(lost.on_tape, most: most)}.")
  }

  sentences
}
