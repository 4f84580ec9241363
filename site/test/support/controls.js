// Works the page's controls by their labels. Nothing here waits unless it says so, so a script can
// take two steps with no frame drawn between them.
window.controls = {
  nextFrame: () => new Promise(requestAnimationFrame),

  async waitForSign() {
    while (!document.querySelector("#sign")) await controls.nextFrame()
  },

  field(label) {
    const fields = [...document.querySelectorAll("input")]
    return fields.find(field => field.labels[0].textContent.trim() == label)
  },

  enter(label, value) {
    const field = controls.field(label)
    field.value = value
    field.dispatchEvent(new Event("input", { bubbles: true }))
  },

  press(label) {
    const buttons = [...document.querySelectorAll("button")]
    buttons.find(button => (button.ariaLabel ?? button.textContent.trim()) == label).click()
  },
}
