// Runs in the page before its own script. It finds where text is, and measures screenshots.
{
  const written = new WeakMap(), pen = CanvasRenderingContext2D.prototype;
  const { clearRect, fillText } = pen;

  // Each frame starts by clearing its canvas.
  pen.clearRect = function (...area) {
    written.set(this.canvas, []);
    clearRect.apply(this, area);
  };

  pen.fillText = function (text, x, y) {
    const size = this.measureText(text), scale = this.getTransform().a / this.canvas.width;
    const box = [x - size.width / 2, y - size.actualBoundingBoxAscent, size.width, size.actualBoundingBoxAscent];
    written.get(this.canvas).push([text, box.map(it => it * scale)]);
    fillText.call(this, text, x, y);
  };

  const textsOn = canvas => {
    const { x, y, width } = canvas.getBoundingClientRect();
    return (written.get(canvas) ?? []).map(([text, box]) =>
      [text, new DOMRect(x + box[0] * width, y + box[1] * width, box[2] * width, box[3] * width)]);
  };

  const textsIn = element => [...element.childNodes].filter(node => node.data?.trim()).flatMap(node => {
    const range = new Range();
    range.selectNodeContents(node);
    return [...range.getClientRects()].map(box => [node.data.trim(), box]);
  });

  // The board's clear buttons lie over its canvas.
  const isInFront = (element, box) => element.parentElement.contains(
    document.elementFromPoint(box.x + box.width / 2, box.y + box.height / 2));

  const linear = part => part <= 10 ? part / 3294 : ((part / 255 + 0.055) / 1.055) ** 2.4;
  const ratio = (one, other) => (Math.max(one, other) + 0.05) / (Math.min(one, other) + 0.05);

  // Gives a function that lists the luminance of each of a screenshot's pixels in a box.
  const decode = async png => {
    const image = await createImageBitmap(new Blob([Uint8Array.from(atob(png), it => it.charCodeAt(0))]));
    const copy = new OffscreenCanvas(image.width, image.height).getContext("2d");
    copy.drawImage(image, 0, 0);
    return ({ x, y, width, height }) => {
      const { data } = copy.getImageData(...[x, y, width, height].map(it => Math.ceil(it * devicePixelRatio)));
      return Array.from({ length: data.length / 4 }, (_, at) =>
        0.2126 * linear(data[4 * at]) + 0.7152 * linear(data[4 * at + 1]) + 0.0722 * linear(data[4 * at + 2]));
    };
  };

  // Each text that shows in these elements, with WCAG's ratio of its darkest and lightest pixels.
  window.textContrasts = async (png, selector) => {
    const pixelsIn = await decode(png);
    return [...document.querySelectorAll(selector)].flatMap(element =>
      (element.matches("canvas") ? textsOn(element) : textsIn(element))
        .filter(([, box]) => element.checkVisibility() && box.width > 1 && isInFront(element, box))
        .map(([text, box]) => {
          const pixels = pixelsIn(box).sort((one, other) => one - other);
          return [text, ratio(pixels[0], pixels.at(-1))];
        }));
  };

  // Each button that's on, with the ratio of its own color to the page's.
  window.pressedContrasts = async png => {
    const pixelsIn = await decode(png);
    const [page] = pixelsIn(new DOMRect(0, 0, 1, 1));
    return [...document.querySelectorAll("[aria-pressed=true]:enabled")]
      .filter(button => button.checkVisibility() && isInFront(button, button.getBoundingClientRect()))
      .map(button => {
        const pixels = pixelsIn(button.getBoundingClientRect()).sort((one, other) => one - other);
        return [button.textContent, ratio(page, pixels[pixels.length >> 1])];
      });
  };

  // How thick an outline the pixels would make that plainly differ between two screenshots of a spot.
  window.outlineWidth = async (png, otherPng, label) => {
    const box = document.querySelector(`[aria-label="${label}"]`).getBoundingClientRect();
    const [one, other] = [(await decode(png))(box), (await decode(otherPng))(box)];
    const changed = one.filter((pixel, at) => ratio(pixel, other[at]) >= 3).length;
    return changed / devicePixelRatio ** 2 / (2 * (box.width + box.height));
  };
}
