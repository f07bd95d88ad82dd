// contrast.py calls this with a picture of the page that has no words, so gradients count too.
// It returns the words of each button that's in sight, and their least contrast.
async (selector, png) => {
  const bytes = Uint8Array.from(atob(png), (letter) => letter.charCodeAt(0));
  const picture = await createImageBitmap(new Blob([bytes]));
  const canvas = new OffscreenCanvas(picture.width, picture.height);
  const pen = canvas.getContext("2d", { willReadFrequently: true });
  pen.drawImage(picture, 0, 0);

  // These two are as WCAG defines them.
  function luminance(pixels, at) {
    const [red, green, blue] = [0, 1, 2]
      .map((channel) => pixels[at + channel] / 255)
      .map((level) => (level <= 0.04045 ? level / 12.92 : ((level + 0.055) / 1.055) ** 2.4));
    return 0.2126 * red + 0.7152 * green + 0.0722 * blue;
  }

  const ratio = (one, other) => (Math.max(one, other) + 0.05) / (Math.min(one, other) + 0.05);

  function useInkOf(element) {
    const { color, fill } = getComputedStyle(element);
    pen.fillStyle = element instanceof SVGElement ? fill : color;
    const filters = [];
    for (let part = element; part; part = part.parentElement) {
      const { filter, opacity } = getComputedStyle(part);
      filters.push(...(filter.match(/brightness\(.*?\)/g) ?? []), `opacity(${opacity})`);
    }
    pen.filter = filters.filter((filter) => filter !== "opacity(1)").join(" ") || "none";
  }

  // Paints a band of ink through the letters, and compares each pixel with what it covered.
  function* contrasts(text) {
    const range = new Range();
    range.selectNode(text);
    for (const { x, y, width, height } of range.getClientRects()) {
      const front = document.elementFromPoint(x + width / 2, y + height / 2);
      if (!front?.closest(selector)?.contains(text)) continue;
      const band = [x + 1, y + height / 4, width - 2, height / 2].map(Math.round);
      const before = pen.getImageData(...band).data;
      useInkOf(text.parentElement);
      pen.fillRect(...band);
      const after = pen.getImageData(...band).data;
      for (let at = 0; at < after.length; at += 4) {
        yield ratio(luminance(before, at), luminance(after, at));
      }
    }
  }

  return [...document.querySelectorAll(selector)].flatMap((button) => {
    const texts = document.createTreeWalker(button, NodeFilter.SHOW_TEXT);
    let least = Infinity;
    while (texts.nextNode()) {
      if (!texts.currentNode.parentElement.checkVisibility({ visibilityProperty: true })) continue;
      for (const contrast of contrasts(texts.currentNode)) least = Math.min(least, contrast);
    }
    return least < Infinity ? [[button.textContent, least]] : [];
  });
}
