// The ways to change the reef, for the page tests. Places are in meters on the seabed.
import test_tabs { BrowserTab, css, wait }

// The close view counts in centimeters, from where its stretch begins on the shore.
pub fn in_view(along: F64, out: F64) -> (F64, F64) { (along * 100.0, out * -100.0) }

pub fn point_at(tab: BrowserTab, along: F64, out: F64) {
  (x, y) = in_view(along, out)
  tab.point_at(css("#sandbox"), x, y)
}

// Drags straight out to sea, and keeps the button down.
pub fn begin_drag(tab: BrowserTab, along: F64, from: F64 = 8.0, to: F64 = 10.0) {
  point_at(tab, along, from)
  tab.pointer_down()
  point_at(tab, along, to)
}

pub fn drag(tab: BrowserTab, along: F64) {
  begin_drag(tab, along)
  tab.pointer_up()
}

// On the reef that the page opens with, this joins the sandbar to the shore.
pub fn begin_causeway(tab: BrowserTab) { begin_drag(tab, 12.0, from: 6.0, to: 13.0) }

// `heap` and `dig` are one press of Space with that tool.
pub type Step =
  | heap
  | dig
  | hold_space
  | hold_enter
  | causeway
  | hold_pointer
  | spit
  | sandbar
  | surprise
  | undo
  | redo
  | mine
  | reload

pub fn perform(tab: BrowserTab, step: Step) {
  match step {
    :heap => dab_by_key(tab, "Heap sand", "space")
    :dig => dab_by_key(tab, "Dig", "space")
    :hold_space => dab_by_key(tab, "Heap sand", "space", repeats: 2)
    :hold_enter => dab_by_key(tab, "Heap sand", "enter", repeats: 2)
    :causeway | :hold_pointer => {
      tab.focus(css("#sandbox"))
      begin_causeway(tab)
      if step == :hold_pointer { wait(400ms) }
      tab.pointer_up()
    }
    :spit => tab.click("Spit")
    :sandbar => tab.click("Sandbar")
    :surprise => tab.click("Surprise")
    :undo => tab.press("ctrl+z")
    :redo => tab.press("ctrl+shift+z")
    :mine => if tab.is_enabled("Mine") { tab.click("Mine") }
    :reload => tab.reload()
  }
}

fn dab_by_key(tab: BrowserTab, tool: Str, key: Str, repeats: Int = 0) {
  tab.click(tool)
  tab.focus(css("#sandbox"))
  tab.key_down(key)
  for _ in 0..repeats { tab.key_repeat(key) }
  tab.key_up(key)
}
