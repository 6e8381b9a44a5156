// Lists each number on the screen that's split, cut off or drawn over other text. It goes by where
// the characters are, and not by the app's classes, so it also covers views that are added later.
(() => {
  const lineOf = element =>
    getComputedStyle(element).display.startsWith("inline") ? lineOf(element.parentElement) : element;

  // The characters of each block of text, with their boxes.
  const blocks = new Map();
  const nodes = document.createTreeWalker(document.querySelector("main"), NodeFilter.SHOW_TEXT);
  for (let node; (node = nodes.nextNode()); ) {
    if (!node.parentElement.checkVisibility() || node.parentElement.closest(".sr-only, select, textarea")) continue;
    const block = lineOf(node.parentElement), range = new Range();
    if (!blocks.has(block)) blocks.set(block, []);
    for (let at = 0; at < node.length; at++) {
      range.setStart(node, at);
      range.setEnd(node, at + 1);
      blocks.get(block).push({ text: node.data[at], box: range.getBoundingClientRect() });
    }
  }

  const everything = [...blocks.values()].flat().filter(({ text }) => text.trim());
  const isOneLine = run => run.every(({ box }) => Math.abs(box.top - run[0].box.top) < 2);
  const covers = ({ box }, { box: other }) => {
    const x = (other.left + other.right) / 2, y = (other.top + other.bottom) / 2;
    return box.left < x && x < box.right && box.top < y && y < box.bottom;
  };

  // A table may be wider than its place, since it scrolls.
  const fitsIn = (element, run) => {
    if (!element || element.matches("table")) return true;
    const { left, right } = element.getBoundingClientRect();
    const isBox = getComputedStyle(element).display != "contents";
    if (isBox && run.some(({ box }) => box.left < left - 1 || box.right > right + 1)) return false;
    return fitsIn(element.parentElement, run);
  };

  const faults = [];
  for (const [block, characters] of blocks) {
    const text = characters.map(it => it.text).join("");
    for (const match of text.matchAll(/\(?-?\d+(\.\d+)?(\/\d+)?\)?/g)) {
      const run = characters.slice(match.index, match.index + match[0].length);
      const below = match[0].indexOf("/") + 1;
      const room = Math.max(block.clientWidth - 1, 200);  // A squeezed line is no excuse.
      const isTooLong = run.reduce((sum, { box }) => sum + box.width, 0) > room;
      const pieces = below && isTooLong ? [run.slice(0, below), run.slice(below)] : [run];
      if (!pieces.every(isOneLine)) faults.push(`${match[0]} is split`);
      if (!fitsIn(block, run)) faults.push(`${match[0]} sticks out`);
      if (run.some(own => everything.some(other => other != own && covers(own, other)))) {
        faults.push(`${match[0]} overlaps other text`);
      }
    }
  }

  const page = document.documentElement;
  if (page.scrollWidth > page.clientWidth) faults.push("the page scrolls sideways");
  return faults;
})();
