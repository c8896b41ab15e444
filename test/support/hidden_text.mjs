// Runs in the page. Says what can't be read there: each text that's cut off, or that touches another
// text or lies under something painted, and each box that has to be scrolled sideways.
export function findHiddenText() {
  const root = document.querySelector(":modal") ?? document.body;
  const faults = new Set();
  const slack = 0.6;
  const overlap = (a, b) =>
    Math.min(a.right, b.right) - Math.max(a.left, b.left) > slack &&
    Math.min(a.bottom, b.bottom) - Math.max(a.top, b.top) > slack;
  const nameOf = (element) => `<${element.localName} class="${element.getAttribute("class") ?? ""}">`;

  const lines = [];
  const painted = [];
  const page = document.documentElement;
  if (page.scrollWidth > page.clientWidth) faults.add("the page scrolls sideways");
  look(root, [{ left: 0, right: page.clientWidth, top: -Infinity, bottom: Infinity }]);

  // `frames` are the boxes that the element's text has to stay in.
  function look(element, frames) {
    const style = getComputedStyle(element);
    if (style.display === "none" || style.visibility === "hidden") return;
    const box = element.getBoundingClientRect();
    const clips = style.overflowX !== "visible";
    const isForScreenReaders = clips && style.position === "absolute" && box.width <= 1;
    if (isForScreenReaders) return;

    const isField = element.matches("select, input");
    const isClear = style.backgroundColor.endsWith(", 0)") && style.backgroundColor.startsWith("rgba");
    if (isField || !isClear || style.backgroundImage !== "none") painted.push({ element, box });
    if (isField) return lookAtField(element, box, frames);
    if (clips && element.scrollWidth > element.clientWidth) faults.add(`${nameOf(element)} is too narrow`);
    if (clips || element.matches(".panel, button:not(.node)")) {
      const scrolls = style.overflowY === "auto" || style.overflowY === "scroll";
      const { left, right, top } = box;
      frames = [...frames, { left, right, top, bottom: scrolls ? Infinity : box.bottom }];
    }

    for (const child of element.childNodes) {
      if (child instanceof Element) look(child, frames);
      else if (child instanceof Text && child.data.trim()) lookAtText(child, style, frames);
    }
  }

  function lookAtText(node, style, frames) {
    const range = new Range();
    range.setStart(node, node.length - node.data.trimStart().length);
    range.setEnd(node, node.data.trimEnd().length);
    // A line's box is a little taller than its letters.
    const margin = parseFloat(style.fontSize) / 10;
    for (const { left, right, top, bottom } of range.getClientRects()) {
      const box = { left, right, top: top + margin, bottom: bottom - margin };
      keepLine({ node, text: node.data.trim(), box }, frames);
    }
  }

  // The browser draws a field's text, so this asks how wide a copy would like to be. A list has to
  // have room for any of its choices.
  function lookAtField(field, box, frames) {
    const text = field.selectedOptions?.[0].text ?? field.placeholder;
    if (!text) return;
    const copy = field.cloneNode(true);
    copy.style.cssText = "position: absolute; width: auto; min-width: 0; max-width: none";
    copy.style.fieldSizing = field.options ? "fixed" : "content";
    field.after(copy);
    if (copy.getBoundingClientRect().width > box.width + slack) faults.add(`the field "${text}" is too narrow`);
    copy.remove();
    keepLine({ node: field, text, box }, frames);
  }

  function keepLine(line, frames) {
    const { left, right, top, bottom } = line.box;
    const sticksOut = (frame) =>
      Math.max(frame.left - left, right - frame.right, frame.top - top, bottom - frame.bottom) > slack;
    if (frames.some(sticksOut)) faults.add(`"${line.text}" is cut off`);
    lines.push(line);
  }

  for (const [i, line] of lines.entries()) {
    for (const other of lines.slice(0, i)) {
      if (other.node !== line.node && overlap(line.box, other.box)) {
        faults.add(`"${line.text}" touches "${other.text}"`);
      }
    }
    for (const { element, box } of painted) {
      if (overlap(line.box, box) && !element.contains(line.node)) {
        faults.add(`"${line.text}" touches ${nameOf(element)}`);
      }
    }
  }

  if (lines.length < 5) faults.add("there's hardly any text");
  return [...faults];
}
