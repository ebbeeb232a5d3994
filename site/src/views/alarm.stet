// The alarm in words. The banner scrolls away, so a phone has it in a strip at its foot as well.
import icons { Icon }
import ../game
import ../rules/alarm { Alarm }
import ../rules/losses { Losses }
import ./wording

pub view AlarmStrip() {
  if game.is_alarmed {
    <div class="alarm-strip">
      <Icon name={icons.triangle_alert}/>
      <p>{worst_first(game.current.alarm)}</p>
    </div>
  }
}

pub fn full_text(raised: Alarm) -> Text {
  (raised.disks.map(event => event.text()) + loss_sentences(raised.files, most: 5)).join(" ")
}

// The strip cuts off what doesn't fit, so a failure and the files lost for good lead.
fn worst_first(raised: Alarm) -> Text {
  failures = raised.disks.filter(event => event is :disk_failed(_)).map(event => event.text())
  others = raised.disks.filter(event => event is not :disk_failed(_)).map(event => event.text())
  (failures + loss_sentences(raised.files, most: 2) + others).join(" ")
}

// One failure can take many files, so each group shares a sentence.
fn loss_sentences(lost: Losses, most: Int) -> List<Text> {
  var sentences = List<Text>()
  if not lost.gone.is_empty() {
    sentences.push("Lost for good: {wording.names_of(lost.gone, most: most)}.")
  }

  if not lost.on_tape.is_empty() {
    sentences.push("Unreadable, but on tape: {wording.names_of(lost.on_tape, most: most)}.")
  }

  sentences
}
