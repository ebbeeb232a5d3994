// Runs in the page. Gives the key's words for each match, or "nothing" if it's like none of them.
export function readByKey(selector) {
  const paint = mark => ["backgroundColor", "backgroundImage", "boxShadow"].map(it => getComputedStyle(mark)[it]).join();
  const key = [...document.querySelectorAll(".key :is(.piece, .tape)")];
  return [...document.querySelectorAll(selector)].map(mark =>
    key.filter(it => paint(it) === paint(mark)).map(it => it.parentNode.textContent).join(" or ") || "nothing");
}
