// Measures what a tab really draws, from pictures of it.

export function emulate(tab, forcedColors, theme) {
  const media = {
    "forced-colors": forcedColors,
    "prefers-color-scheme": theme,
    "prefers-reduced-motion": "reduce",
  }
  const features = Object.entries(media).map(([name, value]) => ({ name, value }))
  return tab.send("Emulation.setEmulatedMedia", { features })
}

// WCAG's ratio, from 1 to 21, for two colors that are written as 0xRRGGBB.
export function contrast(...colors) {
  const linear = part => (part <= 0.04045 ? part / 12.92 : ((part + 0.055) / 1.055) ** 2.4)
  const [first, second] = colors.map(color => {
    const [red, green, blue] = [16, 8, 0].map(shift => linear(((color >> shift) & 255) / 255))
    return 0.2126 * red + 0.7152 * green + 0.0722 * blue + 0.05
  })
  return Math.max(first / second, second / first)
}

export function commonest(colors) {
  const counts = [...Map.groupBy(colors, color => color)]
  return counts.sort((one, other) => other[1].length - one[1].length)[0]?.[0]
}

// The colors of the pixels in each match's box.
export async function pixelsOf(tab, selector) {
  const { data } = await tab.send("Page.captureScreenshot", { optimizeForSpeed: true })
  return tab.run(async (png, selector) => {
    const picture = await createImageBitmap(new Blob([Uint8Array.from(atob(png), it => it.charCodeAt(0))]))
    const pen = new OffscreenCanvas(picture.width, picture.height).getContext("2d", { willReadFrequently: true })
    pen.drawImage(picture, 0, 0)
    return [...document.querySelectorAll(selector)].map(element => {
      const box = element.getBoundingClientRect()
      const [width, height] = [box.width, box.height].map(size => Math.max(1, Math.round(size)))
      const pixels = new DataView(pen.getImageData(Math.round(box.x), Math.round(box.y), width, height).data.buffer)
      return Array.from({ length: width * height }, (_, at) => pixels.getUint32(4 * at) >>> 8)
    })
  }, data, selector)
}

// Each match's ink is those of its pixels that stand out, by 3 to 1, from what's there without
// the marks.
export async function inkOf(tab, selector, marks = selector) {
  const setVisibility = value => tab.run((marks, value) => {
    for (const mark of document.querySelectorAll(marks)) mark.style.visibility = value
  }, marks, value)
  const drawn = await pixelsOf(tab, selector)
  await setVisibility("hidden")
  const behind = await pixelsOf(tab, selector)
  await setVisibility("")
  return drawn.map((pixels, match) => pixels.filter((color, at) => contrast(color, behind[match][at]) >= 3))
}

// The best contrast that anything in a box has with the box's main color.
export function legibility(pixels) {
  const ground = commonest(pixels)
  return Math.max(...[...new Set(pixels)].map(color => contrast(color, ground)))
}
