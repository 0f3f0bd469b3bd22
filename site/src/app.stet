// A Roof of Petals: cut petals for a column of ants to carry through the rain.
import widgets/dialog { ConfirmDialog }
import widgets/shortcuts
import widgets/tooltips { Tooltips }
import ./clock
import ./garden
import ./rules/story
import ./undoing
import ./views/caption { Caption }
import ./views/flower_bed { DraggedPiece, FlowerBed }
import ./views/keepsake { AlbumButton }
import ./views/panel { Panel }
import ./views/scene { Scene }
import ./views/toolbar { Toolbar }

// A new album is only begun once the question has been answered yes.
claim before story.Story.begin_anew(_) { dialog.confirm returned true }

type Shortcut = undo

const commands = [shortcuts.Command { id: Shortcut.undo, label: "Undo", keys: "mod+z" }]

view Page() {
  var listener = shortcuts.Listener()

  <main
    class="light"
    class.paused={clock.is_paused}
    on.keydown={if @listener.press(event, commands) is some(:undo) { undoing.undo() }}
    on.keydown.escape={garden.put_back()}
  >
    <header>
      <h1>"A Roof of Petals"</h1>
      <AlbumButton/>
      <Toolbar/>
    </header>
    <div class="stage">
      <Scene/>
      if garden.in_hand is not none {
        <button class="put-back small" on.click={garden.put_back()}>"Put it back"</button>
      }
      <Caption/>
    </div>
    <div class="bench">
      <FlowerBed/>
      <Panel/>
    </div>
    <DraggedPiece/>
    <Tooltips/>
    <ConfirmDialog/>
  </main>
}
