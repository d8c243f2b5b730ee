import widgets/tooltips
import ./game
import ./views/chart_card { ChartCard }
import ./views/toolbar { Toolbar }

view Page() {
  <div class="page light">
    <header>
      <p class="masthead"><img src="/icon.svg" alt=""/>"Two Quilts, One Wedding"</p>
    </header>
    <main>
      <hgroup>
        <h1>{game.wedding.title()}</h1>
        <p>{game.wedding.story}</p>
      </hgroup>
      <Workbench/>
    </main>
    <tooltips.Tooltips/>
  </div>
}

view Workbench() {
  <div class="bench">
    <ChartCard side={:left}/>
    <div></div>
    <ChartCard side={:right}/>
  </div>
  <div class="dock"><Toolbar/></div>
}
