// Runs in the page, on two pictures of the window: one as it is, and one with nothing marked as
// chosen. Says which texts, bars, swatches and choices are too faint, by WCAG's ratios of contrast.
export async function findFaintThings(picture, unchosenPicture) {
  const root = document.querySelector(":modal") ?? document.body;
  const faults = new Set();
  const [screen, unchosenScreen] = await Promise.all([picture, unchosenPicture].map(decode));

  async function decode(base64) {
    const image = await createImageBitmap(new Blob([Uint8Array.fromBase64(base64)]));
    const canvas = new OffscreenCanvas(image.width, image.height).getContext("2d", { willReadFrequently: true });
    canvas.drawImage(image, 0, 0);
    return canvas;
  }

  // How light each pixel is, in a box that has `margin` added all round.
  function lightIn(canvas, box, margin = 0) {
    const [left, top] = [Math.round(box.left) - margin, Math.round(box.top) - margin];
    const [right, bottom] = [Math.round(box.right) + margin, Math.round(box.bottom) + margin];
    if (right <= left || bottom <= top) return [];
    const { data } = canvas.getImageData(left, top, right - left, bottom - top);
    const linear = (byte) => (byte <= 10 ? byte / 3295 : ((byte / 255 + 0.055) / 1.055) ** 2.4);
    return Array.from({ length: data.length / 4 }, (_, i) => {
      const [red, green, blue] = data.subarray(4 * i);
      return 0.2126 * linear(red) + 0.7152 * linear(green) + 0.0722 * linear(blue);
    });
  }

  const contrast = (a, b) => (Math.max(a, b) + 0.05) / (Math.min(a, b) + 0.05);
  const median = (lights) => lights.toSorted((a, b) => a - b)[lights.length >> 1];
  const isShown = (element) => element.checkVisibility({ visibilityProperty: true });
  const nameOf = (element) => {
    while (!element.textContent && !element.ariaLabel) element = element.parentElement;
    return (element.ariaLabel ?? element.textContent).trim().slice(0, 40);
  };

  function each(selector, look) {
    const found = [...root.querySelectorAll(selector)].filter(isShown);
    if (found.length === 0) faults.add(`there's no ${selector}`);
    for (const element of found) look(element, element.getBoundingClientRect());
  }

  // Most of a line's box is its background, and the letters have to stand out from that.
  each(":not(option, .sr-only, .sr-only *)", (element) => {
    for (const node of element.childNodes) {
      if (!(node instanceof Text && node.data.trim())) continue;
      const range = new Range();
      range.selectNode(node);
      const lights = [...range.getClientRects()].flatMap((line) => lightIn(screen, line));
      const behind = median(lights);
      if (!lights.some((light) => contrast(light, behind) >= 4.5)) faults.add(`"${node.data.trim()}" is faint`);
    }
  });

  // A bar is an empty element that's sized by its amount. Half of it has to stand out from the page.
  const corner = root.getBoundingClientRect();
  const [paper] = lightIn(screen, { left: corner.right - 4, right: corner.right - 3, top: 3, bottom: 4 });
  const standsOut = (light) => contrast(light, paper) >= 3;
  each("span[style*=width]:empty, .bar, .node", (bar, box) => {
    const lights = lightIn(screen, box);
    if (lights.filter(standsOut).length < lights.length / 2) faults.add(`the bar of "${nameOf(bar)}" is faint`);
  });

  each(".keyed", (label, { left, top, bottom }) => {
    const right = left + parseFloat(getComputedStyle(label, "::before").width);
    if (!lightIn(screen, { left, right, top, bottom }).some(standsOut)) {
      faults.add(`the swatch of "${nameOf(label)}" is faint`);
    }
  });

  // Being chosen has to change as many pixels as a line round it would, which bold text doesn't.
  for (const chosen of root.querySelectorAll("[aria-pressed=true], [aria-selected=true], [aria-current=page]")) {
    const box = chosen.getBoundingClientRect();
    const unchosen = lightIn(unchosenScreen, box, 3);
    const changed = lightIn(screen, box, 3).filter((light, i) => contrast(light, unchosen[i]) >= 3);
    if (changed.length < 2 * (box.width + box.height)) faults.add(`"${nameOf(chosen)}" doesn't look chosen`);
  }

  return [...faults];
}
