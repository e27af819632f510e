// Steps that the scripts share.
const keys = {
  L: "ArrowLeft", R: "ArrowRight", S: "s", B: "ArrowDown", H: "ArrowUp", T: "t", E: "e",
};

// Presses a key for each initial, as the page tests do, and doesn't wait.
export async function typeMoves(tab, initials) {
  for (const initial of initials) await tab.press(keys[initial]);
}

// A browser doesn't slow a hidden tab that's making a sound.
export const mute = tab => tab.click(`[aria-label="Mute"]`);

export async function askToGiveUp(tab) {
  await tab.click(`[aria-label="Give up"]`);
  await tab.waitFor(`document.querySelector("dialog[open]")`);
}

export async function giveUp(tab) {
  await askToGiveUp(tab);
  await tab.evaluate(`[...document.querySelectorAll("dialog button")]
    .find(button => button.textContent == "Show me").click()`);
  await tab.waitFor(`document.querySelector(".comparison")`);
}

export const shown = tab => tab.evaluate(`({
  notebook: [...document.querySelectorAll(".entry p")].map(line => line.textContent),
  title: document.querySelector(".panel h2").textContent,
  fish: document.querySelector(".fish").textContent,
  flag: document.querySelector("canvas").ariaLabel.match(/\\d of \\d/)?.[0],
  inHand: document.querySelectorAll(".current .tile").length,
})`);
