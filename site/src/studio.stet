// The sign that's being worked on, and all the ways to change it.
import storage
import ./board { Board }
import ./chart { Chart }
import ./design { Design }
import ./lettering { Words }
import ./paints { Paints }
import ./pigs { Pig }
import ./stripe { Stripe }
import ./trail { Trail }
import ./wading { Tide, Wader }

live saved = storage.slot("design", Design.example())

// Each part is a value of its own, so that typing a word doesn't send the pigs out again.
pub live words = @saved.value.words
pub live board = @saved.value.board
pub live paints = @saved.value.paints
pub live tide: Tide = @saved.value.tide
pub live reef = @saved.value.reef

pub live lines = @words.set_in(@board.room_for_words())
pub live chart = Chart(@reef, @tide, @board)
pub live trails = Pig.all.map(pig => Trail(Wader { pig, reef: @reef, tide: @tide }))
pub live stripes = @trails.map(trail => Stripe(trail, @board))

pub fn set_words(words: Words) { @saved.change(it => it.words = copy words) }

pub fn set_board(board: Board) { @saved.change(it => it.board = board) }

pub fn set_paints(paints: Paints) { @saved.change(it => it.paints = paints) }

pub fn set_tide(tide: Tide) { @saved.change(it => it.tide = tide) }
