// Writes picture files and opens them on the page, for the scripts beside this one.

// A line's cells, from a function that gives the x and y of each.
export const chain = (size, cellAt) => Array.from({ length: size }, (_, i) => cellAt(i)).map(([x, y]) => ({ x, y }));

// A landscape picture, which has a region for each number that `regionAt` gives.
export function picture(regionAt, details, readers = {}) {
  const [width, height] = [160, 112];
  const rows = Array.from({ length: height }, (_, y) => Array.from({ length: width }, (_, x) => regionAt(x, y)));
  return {
    caption: { title: "From a script" },
    readers,
    paint: { width, height, rows },
    regions: [...new Set(rows.flat())].filter((id) => id > 0).map((id) => ({ id, color: 0x9db7d5 })),
    details: details.map((detail, i) => ({ id: i + 1, ...detail })),
  };
}

// The tab has to be on an untouched example, so that Open doesn't ask.
export async function load(tab, saved) {
  await tab.run(async (text) => {
    const [input, transfer] = [await find("header input[type=file]"), new DataTransfer()];
    transfer.items.add(new File([text], "picture.json", { type: "application/json" }));
    input.files = transfer.files;
    input.dispatchEvent(new Event("change", { bubbles: true }));
    await find("#picture-title", "From a script");
  }, JSON.stringify(saved));
}
