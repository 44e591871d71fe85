// `withPage` defines each of these functions in every page, so code that runs there can call them.

export const find = (selector) => document.querySelector(selector);

export const press = (selector) => find(selector).click();

// Pastes a link into the address bar, and waits until the page has been told.
export async function paste(link) {
  const hasMoved = new Promise((resolve) => addEventListener("popstate", resolve, { once: true }));
  location.assign(link);
  await hasMoved;
}

export const boxOf = (selector) => find(selector).getBoundingClientRect();

export const boxesOverlap = (a, b) =>
  a.left < b.right && b.left < a.right && a.top < b.bottom && b.top < a.bottom;

// Shows `look` the pen and the arguments of each such call on the action's canvas.
export function spy(name, look) {
  const pen = CanvasRenderingContext2D.prototype;
  const original = pen[name];
  pen[name] = function (...values) {
    if (this.canvas.id === "action") look(this, ...values);
    return original.apply(this, values);
  };
}

// This is Park and Miller's generator. `state` is the seed of another that would go on alike.
export function randomFrom(seed) {
  const modulus = 2147483647;
  const next = () => (seed = (seed * 48271) % modulus);
  return {
    below: (limit) => next() % limit,
    between: (low, high) => low + (next() % (high - low + 1)),
    fraction: () => next() / modulus,
    state: () => seed,
  };
}
