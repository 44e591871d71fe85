// This runs on the page's audio thread, and reports the time of each stomp. Below 80 Hz, a stomp
// peaks above 0.13, and everything else stays under 0.1.
class Ear extends AudioWorkletProcessor {
  low = 0;
  band = 0;
  lastStomp = -1;

  process([[samples = []]]) {
    const gain = (2 * Math.PI * 80) / sampleRate;
    for (const sample of samples) {
      this.band += gain * (sample - this.low - this.band / 0.7);
      this.low += gain * this.band;
      if (Math.abs(this.low) > 0.115 && currentTime - this.lastStomp > 0.25) {
        this.lastStomp = currentTime;
        this.port.postMessage(currentTime);
      }
    }
    return true;
  }
}

registerProcessor("ear", Ear);
