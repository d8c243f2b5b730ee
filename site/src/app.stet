import widgets/tooltips
import ./game
import ./views/advice_card { AdviceCard }
import ./views/chart_card { ChartCard }
import ./views/finale { Finale }
import ./views/overlap_map { OverlapMap }
import ./views/toolbar { Toolbar }

view Page() {
  <div class="page light">
    <header>
      <p class="masthead"><img src="/icon.svg" alt=""/>"Two Quilts, One Wedding"</p>
    </header>
    <main>
      <hgroup>
        <h1>{game.wedding.title()}</h1>
        <p>{game.wedding.story}</p>
      </hgroup>
      if game.is_finished { <Finale/> } else { <Workbench/> }
    </main>
    <tooltips.Tooltips/>
  </div>
}

view Workbench() {
  <div class="bench">
    <ChartCard side={:left}/>
    <OverlapMap/>
    <ChartCard side={:right}/>
  </div>
  <div class="dock">
    <AdviceCard/>
    <Toolbar/>
  </div>
}
