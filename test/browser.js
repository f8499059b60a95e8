// Helpers for the checks that browser.sh runs in a page of pictures.

const pictures = [...document.querySelectorAll('svg')]
const faults = []

// Runs `check` once every snapshot has loaded, and then replaces the page by the faults.
function checkOnLoad(check) {
  onload = () => {
    check()
    document.documentElement.textContent =
      `\n${pictures.length} pictures, ${faults.length} faults\n${faults.join('\n')}`
  }
}

// Returns an image of a picture as it is now. The page's load event waits for it.
function snapshot(svg) {
  const image = new Image()
  image.src = 'data:image/svg+xml,' + encodeURIComponent(new XMLSerializer().serializeToString(svg))
  return image
}

// Paints a snapshot, and returns the red, green, blue and opacity of each pixel, row by row.
function pixels(image) {
  const context = new OffscreenCanvas(image.width, image.height).getContext('2d')
  context.drawImage(image, 0, 0)
  return context.getImageData(0, 0, image.width, image.height).data
}
