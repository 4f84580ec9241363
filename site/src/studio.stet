// The sign that's being worked on, and all the ways to change it.
import storage
import extra/undo
import ./board { Board }
import ./chart { Chart }
import ./design { Design }
import ./entry { Entry, Field }
import ./font
import ./molding { Stroke, Tool }
import ./paints { Paints }
import ./pigs { Pig }
import ./reef { Reef, Spot }
import ./sizes { BoardSize, Border, Unit }
import ./stripe { Stripe }
import ./trail { Trail }
import ./wading { Tide, Wader }
import ./words { Words }

live saved = storage.slot("design", Design.example(), on.outside_change: follow_other_tab())
var stroke: Stroke? = none
pub var entry = Entry(@saved.value.size, @saved.value.unit)

// The design before each change to the reef. Undo and Redo bring back only its reef and Mine.
var history = undo.History<Design>.new(max_steps: 200)

// The saved reef that the history and the stroke lead from.
var known_reef = @saved.value.reef

// A live value can't measure a font, so `measure_words` keeps this up to date.
var phrases = font.measure(@saved.value.words)

// Each part is a value of its own, so that typing a word doesn't send the pigs out again.
pub live words = @saved.value.words
pub live size = @saved.value.size
pub live border = @saved.value.border
pub live paints = @saved.value.paints
pub live tide: Tide = @saved.value.tide
pub live holds = @saved.value.holds
pub live reef = @stroke?.reef else @saved.value.reef

pub live refusal = @entry.refusal()
pub live is_molding = @stroke is not none
pub live can_undo = @history.can_undo()
pub live can_redo = @history.can_redo()
pub live can_restore_mine = @saved.value.mine() is some(mine) and mine != @saved.value.reef

pub live board = Board(@size, @border)
pub live lines = @phrases.set_in(@board.room_for_words(), is_tall: @size.is_tall())
pub live chart = Chart(@reef, @tide, @board)

pub live trails = Pig.all.map(pig => {
  Trail.held_at(@holds.get(pig), Wader { pig, reef: @reef, tide: @tide })
})

// The held pigs that have had to follow the slider, since their own trails are too deep.
pub live driven_back = Pig.all.filter(pig => {
  @holds.get(pig) is some(tide) and tide != @trails[Int(pig)].wader.tide
})

pub live stripes = @trails.map(trail => Stripe(trail, @board))

pub fn set_words(words: Words) { @saved.change(it => it.words = copy words) }

pub fn set_size(size: BoardSize) {
  @entry = Entry(size, @entry.unit)
  store_size(size)
}

pub fn type_side(field: Field, text: Str) {
  @entry.write(field, text)
  if @refusal is none { store_size(@entry.size) }
}

fn store_size(size: BoardSize) { @saved.change(it => it.size = size) }

pub fn set_unit(unit: Unit) {
  if unit == @entry.unit { return }
  @entry = Entry(@size, unit)
  @saved.change(it => it.unit = unit)
}

pub fn set_border(border: Border) { @saved.change(it => it.border = border) }

pub fn set_paints(paints: Paints) { @saved.change(it => it.paints = paints) }

pub fn set_tide(tide: Tide) { @saved.change(it => it.tide = tide) }

pub fn toggle_hold(pig: Pig) { @saved.change(it => it.toggle_hold(pig)) }

// For a ready-made reef or a surprise.
pub fn try_reef(reef: Reef) { change_reef(reef, is_molded: false) }

pub fn mold_reef(reef: Reef) { change_reef(reef, is_molded: true) }

// Makes a change a part of the one before it, so that one Undo takes back both.
pub fn amend_reef(reef: Reef) { store_reef(reef, it => it.show(reef, is_molded: true)) }

pub fn restore_mine() {
  if @saved.value.mine() is some(mine) { mold_reef(mine) }
}

fn change_reef(reef: Reef, is_molded: Bool) {
  cancel_stroke()
  if reef == @saved.value.reef { return }
  @history.record(@saved.value)
  store_reef(reef, it => it.show(reef, is_molded))
}

pub fn undo_reef() {
  if @is_molding { return cancel_stroke() }
  var before = copy @saved.value
  if @history.undo(edit before) { store_reef(before.reef, it => it.go_back(before)) }
}

pub fn redo_reef() {
  if @is_molding { return }
  var after = copy @saved.value
  if @history.redo(edit after) {
    store_reef(after.reef, it => it.show(after.reef, after.is_molded()))
  }
}

// Stores a change that puts `reef` on the sign, so that it isn't later taken for another tab's.
fn store_reef(reef: Reef, change: pure fn(edit Design)) {
  @known_reef = reef
  @saved.change(change)
}

// Edits that were made from an older size or reef would erase the other tab's.
fn follow_other_tab() {
  if @entry.size != @size or @entry.unit != @saved.value.unit {
    @entry = Entry(@size, @saved.value.unit)
  }

  if @saved.value.reef == @known_reef { return }
  @known_reef = @saved.value.reef
  cancel_stroke()
  @history.clear()
}

pub fn begin_stroke(tool: Tool, spot: Spot) { @stroke = Stroke(tool, @reef, spot) }

pub fn extend_stroke(spot: Spot) {
  if edit @stroke is some(stroke) { stroke.move_to(spot) }
}

pub fn finish_stroke() {
  if @stroke.take() is some(stroke) { mold_reef(stroke.reef) }
}

pub fn cancel_stroke() { @stroke = none }

task measure_words {
  restart on @words

  @phrases = font.measure(@words)
}

task dab_while_held {
  run while @is_molding

  loop {
    await sleep(150ms)
    if edit @stroke is some(stroke) { stroke.dab_again() }
  }
}

// A button that's let go in another window is never reported.
task finish_on_leaving {
  run while @is_molding

  await Window.wait_for(["blur"])
  finish_stroke()
}
