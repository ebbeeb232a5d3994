// Parts of a saved week, by the times and disk numbers on the screen, as in site/src/weeks.tests.
const days = ["monday", "tuesday", "wednesday", "thursday", "friday"];

// A tick is ten minutes, and the first is on Monday at 08:00.
export function time(day, hour, minute) {
  return (days.indexOf(day) * 24 + hour - 8) * 6 + minute / 10;
}

export function replaceDisk(disk, tick = 0) {
  return { tick, move: { replace_disk: disk - 1 } };
}

export function slider(shift, job, tenths, tick = 0) {
  return { tick, move: { give: [shift, job, tenths] } };
}
