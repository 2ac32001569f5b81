// This runs in the page, which shows no clock. But its stave grows steadily while the morning plays,
// and only then, so the stave's width tells whether the picture has moved on.
export function addStaveClock() {
  window.placeInMorning = () => +document.querySelector(".stave svg").getAttribute("width");
}
