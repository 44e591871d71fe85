// This runs in the page, before it loads. It notes each thing and peg that a frame draws, and so can
// say which one shows at a pixel. It knows nothing of how the page orders them or aims at them.
export function installSprites() {
  const names = {
    "#ffd23f": "duck", "#4cb58a": "bottle", "#8a5636": "coconut", "#e6ebf5": "spoon",
    "#ffc6bd": "shell", "#e6218c": "peg",
  };
  let sprites = [];
  spy("clearRect", () => (sprites = []));
  spy("save", () => sprites.push({ shapes: [] }));
  spy("fill", (context, path) => {
    if (!path) return;
    const sprite = sprites.at(-1);
    sprite.transform = context.getTransform();
    sprite.name ??= names[context.fillStyle];
    sprite.shapes.push({ path, isFilled: context.fillStyle.startsWith("#") });
  });

  // Paints them again in the same order, without the crab and the pan. A pixel is red if it belongs
  // to the first of the two things, and green if it belongs to the second.
  function paintOwners(drawn, things, left, top, size) {
    const copy = new OffscreenCanvas(size, size).getContext("2d", { willReadFrequently: true });
    Object.assign(copy, { lineWidth: 2, lineCap: "round", lineJoin: "round" });
    const apart = (a, b) => Math.hypot(a.transform.e - b.transform.e, a.transform.f - b.transform.f);
    const kinds = things.map(({ kind }) => kind);
    const pegged = drawn.filter(({ name }) => things.some((it) => it.kind === name && it.isPegged));
    for (const sprite of drawn) {
      const owner = sprite.name === "peg" ? pegged.findLast((it) => apart(it, sprite) < 0.01) : sprite;
      copy.fillStyle = copy.strokeStyle = owner.name === kinds[0] ? "#f00" : "#0f0";
      copy.setTransform(new DOMMatrix().translate(-left, -top).multiply(sprite.transform));
      for (const { path, isFilled } of sprite.shapes) {
        if (isFilled) copy.fill(path);
        copy.stroke(path);
      }
    }
    const { data } = copy.getImageData(0, 0, size, size);

    // A pixel on an edge shows a little of each side.
    return (x, y, what) => {
      const at = 4 * ((y - top) * size + x - left);
      return what === "nothing" ? data[at + 3] < 255 : data[at + kinds.indexOf(what)] > 0;
    };
  }

  // Describes the picture round two things of different kinds. A point's `beyondReach` is how many
  // pixels too far it is for a near miss, which reaches 32 units from a thing's middle and 16 from
  // that of a peg's head.
  window.readSprites = (things) => {
    const drawn = sprites.filter(({ name }) => name);
    const { a, b, e, f } = drawn[0].transform;
    const scale = Math.hypot(a, b);
    const size = Math.ceil(360 * scale);
    const [left, top] = [e, f].map((middle) => Math.round(middle - size / 2));
    const beyondReach = (x, y) =>
      Math.min(...drawn.map(({ name, transform }) => {
        const [center, reach] = name === "peg" ? [{ x: 22, y: -33 }, 16] : [{ x: 0, y: 0 }, 32];
        const pixel = transform.transformPoint(center);
        return Math.hypot(pixel.x - x, pixel.y - y) - reach * scale;
      }));
    const middles = drawn.map(({ transform }) => ({ x: transform.e, y: transform.f }));
    return { middles, scale, beyondReach, shows: paintOwners(drawn, things, left, top, size) };
  };
}
