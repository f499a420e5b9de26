// This runs in the page. Each of the last functions lists what's wrong with it as it's laid out.
const all = (selector, within = document) => [...within.querySelectorAll(selector)];
const boxOf = (element) => element.getBoundingClientRect();
const nameOf = (element) => element.ariaLabel ?? element.textContent.trim();
const controlsIn = (within) =>
  all("button, input, summary", within).filter((it) => it.checkVisibility() && !it.closest(".toast"));

async function press(name) {
  controlsIn(document).findLast((it) => nameOf(it) === name).click();
  await new Promise((resolve) => setTimeout(resolve));
  for (const animation of document.getAnimations()) animation.finish();
}

// A control's room for a finger doesn't count, since it can't be seen.
function seenAt([x, y]) {
  return document.elementsFromPoint(x, y).find((it) => !it.matches(".weather-picker") || y <= boxOf(it).bottom);
}

// Whether all of this box is in the window, and nothing hides the element at any of its edges.
function shows(element, { left, right, top, bottom, x, y, width, height } = boxOf(element)) {
  const [across, down] = [x + width / 2, y + height / 2];
  const points = [[left + 2, down], [right - 2, down], [across, top + 2], [across, bottom - 2]];
  return points.every((point) => element.contains(seenAt(point)));
}

// Only what a person could scroll is scrolled, and only up and down.
function scrollTo(element, boxNow = () => boxOf(element)) {
  for (let parent = element.parentElement; parent; parent = parent.parentElement) {
    const { overflowY, scrollPaddingTop } = getComputedStyle(parent);
    if (overflowY !== "auto" && overflowY !== "scroll") continue;
    const middle = (boxOf(parent).top + (parseFloat(scrollPaddingTop) || 0) + boxOf(parent).bottom) / 2;
    parent.scrollTop += boxNow().top + boxNow().height / 2 - middle;
    if (parent.matches(":modal, :popover-open")) return;
  }
}

// Whether each line of the words can be scrolled to and read.
function canBeRead(element) {
  const words = document.createRange();
  words.selectNodeContents(element);
  return [...words.getClientRects()].every((_, k) => {
    const line = () => words.getClientRects()[k];
    scrollTo(element, line);
    return line().width < 4 || shows(element, line());
  });
}

function unreachable(within) {
  return controlsIn(within)
    .filter((control) => (scrollTo(control), !shows(control)))
    .map((control) => `"${nameOf(control)}" can't be reached`);
}

// Each of style.css's layouts names itself.
function layoutsInUse() {
  const style = getComputedStyle(all("main")[0]);
  return style.getPropertyValue("--roomy-layout") + style.getPropertyValue("--panel-layout");
}

// These are the longest that the page has to say.
const advice = [
  "Drag from the furnace through cold buildings, hottest first. The circuit closes itself.",
  "The Nymphs' Pool is still cold. Water that has just left a steam room could warm it.",
  "Every floor is warm. Face the blizzard, and see how low a fire will keep them so.",
];

function say(selector, words) {
  for (const element of all(selector)) element.firstChild.data = words;
}

function townFaults() {
  const canvas = all("canvas")[0];
  const town = JSON.stringify(boxOf(canvas));
  const faults = [];
  const { width, height } = boxOf(canvas);
  if (Math.min(width, height) < 200) faults.push(`the town is ${width} by ${height}`);

  say(".added dd, .delivered dd, .lost dd", "1,888,888");
  say(".held dd", "12,000");
  say(".unused dd", "100°");
  say(".weather", "Blizzard on night 20");
  for (const words of advice) {
    say(".advice", words);
    const cut = all(".advice, .heading p, .books dt, .books dd, .progress").filter((it) => !canBeRead(it));
    faults.push(...cut.map((it) => `"${nameOf(it)}" can't be read`));
  }

  faults.push(...unreachable(document));
  if (all("html, main").some((it) => it.scrollWidth > it.clientWidth)) faults.push("it's too wide");

  // By now the words have changed, and the controls have been scrolled through.
  if (JSON.stringify(boxOf(canvas)) !== town) faults.push("the town moved");

  // A phone's scroll bar may lie over its right edge.
  const { x, y } = boxOf(canvas);
  if (!shows(all(".stage")[0], new DOMRect(x, y, width - 12, height))) faults.push("part of the town is hidden");
  return faults;
}

async function menuFaults() {
  await press("Weather");
  const faults = unreachable(all("[role=menu]")[0]);
  await press("As it comes");
  return faults;
}

// Each message then stays until a later one replaces it.
function stopLongTimers() {
  const start = setTimeout;
  window.setTimeout = (act, delay = 0) => (delay < 1000 ? start(act, delay) : 0);
}

// The browser's refusal brings the longest message that there is.
function refuseStorage() {
  Storage.prototype.setItem = () => {
    throw new Error("full");
  };
}

const overlaps = (a, b) => a.left < b.right && b.left < a.right && a.top < b.bottom && b.top < a.bottom;

async function messageFaults() {
  await new Promise(requestAnimationFrame);
  const [list, dialog] = [all(".toasts")[0], all("dialog").at(-1)];
  const newest = all(".toast > span")[0];
  const faults = controlsIn(document)
    .filter((control) => (scrollTo(control), overlaps(boxOf(control), boxOf(list))))
    .map((control) => `a message covers "${nameOf(control)}"`);

  // Beside a dialog, there may only be room to scroll through a long one.
  if (!(dialog ? canBeRead(newest) : shows(newest))) faults.push("the message is cut off");
  list.scrollTop = 0;
  return dialog ? [...faults, ...unreachable(dialog)] : faults;
}
