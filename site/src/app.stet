// A Roof of Petals: cut petals for a column of ants to carry through the rain.
import widgets/tooltips { Tooltips }
import ./views/panel { Panel }
import ./garden
import ./views/caption { Caption }
import ./views/flower_bed { DraggedPiece, FlowerBed }
import ./views/scene { Scene }

view Page() {
  <main class="light" on.keydown.escape={garden.put_back()}>
    <header>
      <h1>"A Roof of Petals"</h1>
    </header>
    <Scene/>
    <Caption/>
    <div class="bench">
      <FlowerBed/>
      <Panel/>
    </div>
    <DraggedPiece/>
    <Tooltips/>
  </main>
}
