// A Roof of Petals: cut petals for a column of ants to carry through the rain.
import widgets/dialog { ConfirmDialog }
import widgets/tooltips { Tooltips }
import ./garden
import ./play
import ./views/caption { Caption }
import ./views/flower_bed { DraggedPiece, FlowerBed }
import ./views/panel { Panel }
import ./views/scene { Scene }
import ./views/toolbar { Toolbar }

view Page() {
  <main class="light" class.paused={play.is_paused} on.keydown.escape={garden.put_back()}>
    <header>
      <h1>"A Roof of Petals"</h1>
      <Toolbar/>
    </header>
    <div class="stage">
      <Scene/>
      <Caption/>
    </div>
    <div class="bench">
      <FlowerBed/>
      <Panel/>
    </div>
    <DraggedPiece/>
    <Tooltips/>
    <ConfirmDialog/>
  </main>
}
