// This runs in the page, before it loads. It notes when each stomp is drawn and when each reaches
// the speaker, both in milliseconds by the page's clock. It knows nothing of the show's own time.
export function installSenses(extraDelay) {
  const senses = (window.senses = { seen: [], heard: [], isListening: false });

  // A stomp's mark is a thin ring of ink, and in a swept yard no other such ring starts as wide.
  let frame = { rings: new Set() }, lastFrame = frame, ring;
  spy("clearRect", () => {
    lastFrame = frame;
    frame = { at: performance.now(), rings: new Set() };
  });
  spy("beginPath", () => (ring = null));
  spy("fill", () => (ring = null));
  spy("ellipse", (_, x, y, radius) => (ring = { center: `${x} ${y}`, radius }));
  spy("stroke", ({ strokeStyle, lineWidth }) => {
    if (!ring || strokeStyle !== "#2c2447" || lineWidth > 3) return;
    frame.rings.add(ring.center);
    if (ring.radius >= 39 && lineWidth > 1.04 && !lastFrame.rings.has(ring.center)) {
      senses.seen.push({ after: lastFrame.at, by: frame.at });
    }
  });

  const connect = AudioNode.prototype.connect;
  async function listenTo(source) {
    const { context } = source;
    await context.audioWorklet.addModule("/support/ear.js");
    const ear = new AudioWorkletNode(context, "ear", { numberOfOutputs: 0 });
    ear.port.onmessage = ({ data: time }) => {
      const { contextTime, performanceTime } = context.getOutputTimestamp();
      senses.heard.push(performanceTime + 1000 * (time - contextTime + extraDelay));
    };
    connect.call(source, ear);
    senses.speakerDelay = () => 1000 * (context.baseLatency + context.outputLatency);
    senses.isListening = true;
  }
  AudioNode.prototype.connect = function (target, ...rest) {
    if (target instanceof AudioDestinationNode) listenTo(this);
    return connect.call(this, target, ...rest);
  };

  // A wireless speaker plays everything later, and the browser tells the page by how many seconds.
  const { get } = Object.getOwnPropertyDescriptor(AudioContext.prototype, "outputLatency");
  Object.defineProperty(AudioContext.prototype, "outputLatency", {
    get() {
      return get.call(this) + extraDelay;
    },
  });
}
