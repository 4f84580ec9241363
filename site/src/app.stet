import widgets/shortcuts
import ./controls { PaintChoices, TideSlider, WordFields }
import ./easel { Easel, EaselButtons }
import ./family { Family }
import ./letters { Masthead }
import ./pigs { Pig }
import ./reef_panel { ReefPanel }
import ./size_panel { SizePanel }
import ./studio

type Command = undo | redo | cancel

const commands = [
  shortcuts.Command { id: Command.undo, label: "Undo", keys: "mod+z" },
  shortcuts.Command { id: Command.redo, label: "Redo", keys: "mod+shift+z" },
  shortcuts.Command { id: Command.cancel, label: "Drop this stroke", keys: "escape" },
]

fn run(command: Command) {
  match command {
    :undo => studio.undo_reef()
    :redo => studio.redo_reef()
    :cancel => studio.cancel_stroke()
  }
}

view Page() {
  var listener = shortcuts.Listener()
  var picked: Pig? = none

  <main
    class="workshop light"
    on.keydown={if @listener.press(event, commands) is some(command) { run(command) }}
  >
    <header>
      <hgroup>
        <h1><Masthead text="Low Tide Sign Painter"/></h1>
        <p>"Shape a reef, set the tide, and let wading pigs paint your shop sign."</p>
      </hgroup>
      <EaselButtons/>
    </header>
    <div class="easel">
      <Easel/>
      <TideSlider/>
      <Family picked={edit @picked}/>
    </div>
    <div class="bench">
      <WordFields/>
      <ReefPanel picked={@picked}/>
      <SizePanel/>
      <PaintChoices/>
    </div>
  </main>
}
