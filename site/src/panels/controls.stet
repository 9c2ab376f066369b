// The buttons for Undo, time, the journal, the guide and the zoom.
import icons { Icon }
import extra/zoomable/buttons as zoom
import ../camera { closest_zoom }
import ../commands { Command }
import ../current
import ../game

pub view Controls() {
  live can_undo = current.world.pasture.can_undo()

  <div class="panel tools controls" role="group" aria-label="Controls">
    <Control command={:undo} disabled={not @can_undo}><Icon name={icons.undo_2}/></Control>
    <Control command={:pause} aria-pressed={game.pace == :paused}>
      <Icon name={icons.pause}/>
    </Control>
    <Control command={:hurry} aria-pressed={game.pace == :fast}>
      <Icon name={icons.fast_forward}/>
    </Control>
    <Control command={:start_over}><Icon name={icons.rotate_ccw}/></Control>
    <Control command={:journal}><Icon name={icons.book_open}/></Control>
    <Control command={:guide}><Icon name={icons.info}/></Control>
  </div>
}

view Control(command: Command, children: view(), ...button) {
  <button
    class="ghost icon"
    aria-label={command.label}
    data-tip={command.label}
    data-tip-keys={command.keys.upper_ascii()}
    on.click={commands.run(command)}
    ...
  >
    children()
  </button>
}

pub view ZoomButtons() {
  <div class="zoom">
    <zoom.Buttons
      can_zoom_in={game.camera.zoom < closest_zoom}
      can_zoom_out={game.camera.zoom > 1}
      on.zoom={press_zoom_button(value)}
    />
  </div>
}

// The buttons give a factor to zoom by, or 0 for "Show all".
fn press_zoom_button(factor: F64) {
  if factor == 0 { game.show_all() } else { game.zoom_by(F32(factor)) }
}
