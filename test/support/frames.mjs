// This runs in the page, before it loads. It takes over the page's frames, so that the getaway moves
// only when it's told to, as fast as it can and with no sound.
export function installFrames() {
  delete window.AudioContext;

  const realFrame = requestAnimationFrame.bind(window);
  const channel = new MessageChannel();
  let waiting = [], now = 0;
  window.requestAnimationFrame = (callback) => waiting.push(callback);

  window.nextFrame = async (milliseconds) => {
    now += milliseconds;
    for (const callback of waiting.splice(0)) callback(now);
    await new Promise((resolve) => {
      channel.port1.onmessage = resolve;
      channel.port2.postMessage(null);
    });
  };

  // Pastes a link, and lets the picture come to rest until that yard is waiting for Start.
  window.openYard = async (link) => {
    await paste(link);
    do await nextFrame(200); while (!find(".start"));
  };

  window.startGetaway = async () => {
    while (!find(".start") || find("#action").width !== find("#action").clientWidth) {
      await new Promise(realFrame);
      await nextFrame(0);
    }
    press(".start");
  };
}
