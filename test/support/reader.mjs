// This runs in the page, before it loads and after `installFrames`. It notes the words and the water
// that each frame asks for. Nothing is painted, so that a story passes in seconds.
export function installReader() {
  let frame = { words: [] }, oval, opening, halo;
  const pen = CanvasRenderingContext2D.prototype;
  const replace = (name, look = () => {}) => {
    pen[name] = function (...values) {
      if (this.canvas.id === "action") look(this, ...values);
    };
  };

  // An outline is a list of corners, in the canvas's pixels.
  const outlineOf = (corners, transform) =>
    corners.map(([x, y]) => transform.transformPoint({ x, y })).map(({ x, y }) => ({ x, y }));

  const cornersOf = (left, top, right, bottom) =>
    [[left, top], [right, top], [right, bottom], [left, bottom]];

  for (const name of ["moveTo", "lineTo", "quadraticCurveTo", "arc", "closePath"]) replace(name);
  for (const name of ["stroke", "fillRect", "drawImage"]) replace(name);
  replace("clearRect", () => (frame = { words: [] }));
  replace("beginPath", () => (oval = null));
  replace("ellipse", (_, ...values) => (oval = values));
  replace("clip", (context) => {
    const [x, y, long, short, turn] = oval;
    const angles = Array.from({ length: 32 }, (_, i) => (Math.PI * i) / 16);
    opening = outlineOf(
      angles.map((angle) => [long * Math.cos(angle), short * Math.sin(angle)]),
      context.getTransform().translate(x, y).rotate((180 * turn) / Math.PI),
    );
  });

  // Water is the only blue oval, and may show anywhere in the pan's opening.
  replace("fill", ({ fillStyle }) => {
    if (oval && fillStyle === "#45b4dc") frame.water = opening;
  });
  replace("strokeText", ({ strokeStyle, lineWidth }) => (halo = { strokeStyle, lineWidth }));
  replace("fillText", (context, text, x, y, mostWidth = Infinity) => {
    const ink = context.measureText(text);
    const squeeze = Math.min(mostWidth / ink.width, 1);
    const edge = halo.lineWidth / 2;
    const left = x - squeeze * ink.actualBoundingBoxLeft - edge;
    const right = x + squeeze * ink.actualBoundingBoxRight + edge;
    const top = y - ink.actualBoundingBoxAscent - edge;
    const bottom = y + ink.actualBoundingBoxDescent + edge;
    const { c, d } = context.getTransform();
    frame.words.push({
      text,
      pixels: parseFloat(context.font.match(/[\d.]+px/)) * Math.hypot(c, d),
      color: context.fillStyle,
      halo: halo.strokeStyle,
      opacity: context.globalAlpha,
      outline: outlineOf(cornersOf(left, top, right, bottom), context.getTransform()),
    });
  });

  // Returns every frame from the start until the pan is full again.
  window.readStory = async (tosses, milliseconds) => {
    await startGetaway();
    for (let i = 0; i < tosses; i++) {
      const key = String(1 + (i % 5));
      find("main").dispatchEvent(new KeyboardEvent("keydown", { key, bubbles: true }));
    }

    // A notice takes a moment to slide into place.
    await nextFrame(0);
    await Promise.all(document.getAnimations().map((animation) => animation.finished));
    const yard = boxOf("#action");
    const onYard = new DOMMatrix().translate(-yard.x, -yard.y);
    const panels = [...document.querySelectorAll(".gauges, .toast")].map((panel) => {
      const { left, top, right, bottom } = panel.getBoundingClientRect();
      return outlineOf(cornersOf(left, top, right, bottom), onYard);
    });

    const frames = [];
    for (let hasEmptied = false; !(hasEmptied && frames.at(-1).milliliters === 1200); ) {
      await nextFrame(milliseconds);
      frames.push({ ...frame, milliliters: parseInt(find(".gauges dd").textContent) });
      hasEmptied ||= frames.at(-1).milliliters === 0;
    }

    const things = document.querySelectorAll(".slot .drawing").length;
    return { frames, width: yard.width, height: yard.height, panels, things };
  };
}
