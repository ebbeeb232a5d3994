import ./helpers { file_over, sketched }
import ./tape { Backup }

fn condition_with(backup: Backup, sketches: [Str]) -> Condition {
  copies = Tape(List.filled(sketches.size, backup))
  condition_of(file_over(0, sketches.size), sketches.map(sketched), copies)
}

test "a file is as safe as its weakest stripe" {
  backup = each(Backup.all)
  expect condition_with(backup, ["oooooo..", "ooooo..."]) == :whole
  expect condition_with(backup, ["oooooo..", "booooo.."]) == :weakened
  expect condition_with(backup, ["booooo..", "boooo..."]) == :at_risk
  expect condition_with(backup, ["boooo...", "bxooo..."])
    == if backup == :absent { Condition.gone } else { :on_tape }
}

expect condition_with(:absent, ["b?oooo.."]) == :weakened
