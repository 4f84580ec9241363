// The sign that's being worked on, and all the ways to change it.
import storage
import extra/undo
import ./board { Board }
import ./chart { Chart }
import ./design { Design }
import ./lettering { Words }
import ./molding { Stroke, Tool }
import ./paints { Paints }
import ./pigs { Pig }
import ./reef { Reef, Spot }
import ./stripe { Stripe }
import ./trail { Trail }
import ./wading { Tide, Wader }

live saved = storage.slot("design", Design.example(), on.outside_change: follow_other_tab())
var history = undo.History<Reef>.new(max_steps: 200)
var stroke: Stroke? = none

// The saved reef that the history and the stroke lead from.
var known_reef = @saved.value.reef

// Each part is a value of its own, so that typing a word doesn't send the pigs out again.
pub live words = @saved.value.words
pub live board = @saved.value.board
pub live paints = @saved.value.paints
pub live tide: Tide = @saved.value.tide
pub live reef = @stroke?.reef else @saved.value.reef

pub live is_molding = @stroke is not none
pub live can_undo = @history.can_undo()
pub live can_redo = @history.can_redo()

pub live lines = @words.set_in(@board.room_for_words())
pub live chart = Chart(@reef, @tide, @board)
pub live trails = Pig.all.map(pig => Trail(Wader { pig, reef: @reef, tide: @tide }))
pub live stripes = @trails.map(trail => Stripe(trail, @board))

pub fn set_words(words: Words) { @saved.change(it => it.words = copy words) }

pub fn set_board(board: Board) { @saved.change(it => it.board = board) }

pub fn set_paints(paints: Paints) { @saved.change(it => it.paints = paints) }

pub fn set_tide(tide: Tide) { @saved.change(it => it.tide = tide) }

pub fn set_reef(reef: Reef) {
  cancel_stroke()
  if reef == @saved.value.reef { return }
  @history.record(@saved.value.reef)
  store_reef(reef)
}

// Makes a change a part of the one before it, so that one Undo takes back both.
pub fn amend_reef(reef: Reef) { store_reef(reef) }

fn store_reef(reef: Reef) {
  @known_reef = reef
  @saved.change(it => it.reef = copy reef)
}

pub fn undo_reef() {
  if @is_molding { return cancel_stroke() }
  var restored = copy @saved.value.reef
  if @history.undo(edit restored) { store_reef(restored) }
}

pub fn redo_reef() {
  if @is_molding { return }
  var restored = copy @saved.value.reef
  if @history.redo(edit restored) { store_reef(restored) }
}

// Edits that were made from an older reef would erase the other tab's.
fn follow_other_tab() {
  if @saved.value.reef == @known_reef { return }
  @known_reef = @saved.value.reef
  cancel_stroke()
  @history.clear()
}

pub fn begin_stroke(tool: Tool, spot: Spot) { @stroke = Stroke(tool, @reef, spot) }

pub fn extend_stroke(spot: Spot) {
  if edit @stroke is some(stroke) { stroke.move_to(spot) }
}

pub fn finish_stroke() {
  if @stroke.take() is some(stroke) { set_reef(stroke.reef) }
}

pub fn cancel_stroke() { @stroke = none }

task dab_while_held {
  run while @is_molding

  loop {
    await sleep(150ms)
    if edit @stroke is some(stroke) { stroke.dab_again() }
  }
}

// A button that's let go in another window is never reported.
task finish_on_leaving {
  run while @is_molding

  await Window.wait_for(["blur"])
  finish_stroke()
}
