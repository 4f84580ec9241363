"""JavaScript functions that work the page's controls."""

CHOOSE = """async label => {
  const buttons = [...document.querySelectorAll("button")]
  buttons.find(button => (button.ariaLabel ?? button.textContent.trim()) == label).click()
  await new Promise(requestAnimationFrame)
}"""

TYPE_SIZE = """async (...sides) => {
  while (!document.querySelector("#sign")) await new Promise(requestAnimationFrame)
  for (const [at, field] of document.querySelectorAll(".sides input").entries()) {
    field.value = sides[at]
    field.dispatchEvent(new Event("input", { bubbles: true }))
    await new Promise(requestAnimationFrame)
  }
  if (document.querySelector("#size-note")) throw Error("the size was refused")
}"""

TYPE_WORDS = """async (...phrases) => {
  while (!document.querySelector("#sign")) await new Promise(requestAnimationFrame)
  for (const [at, field] of document.querySelectorAll(".words input").entries()) {
    if (field.value == phrases[at]) continue
    field.value = phrases[at]
    field.dispatchEvent(new Event("input", { bubbles: true }))
    await new Promise(requestAnimationFrame)
  }
}"""

BOARDS = ["Shopfront", "Plank", "Square", "Tall"]
