import icons { Icon }
import site
import widgets/tooltips
import ./address
import ./game
import ./keys
import ./rules/pair { Place }
import ./views/advice_card { AdviceCard }
import ./views/album_dialog { AlbumDialog }
import ./views/chart_card { ChartCard }
import ./views/finale { Finale }
import ./views/grade_badge { GradeBadge }
import ./views/help_dialog { HelpDialog }
import ./views/overlap_map { OverlapMap }
import ./views/toolbar { Toolbar }

const config = site.Config { base: "./" }

var shows_album = false
var shows_help = false

view Page() {
  <div class="page light" on.keydown={if address.arrival == :here { keys.press(event) }}>
    <header>
      <p class="masthead"><img src="icon.svg" alt=""/>"Two Quilts, One Wedding"</p>
      <nav>
        <button class="ghost" on.click={@shows_album = true}>
          <Icon name={icons.book_heart}/>"Album"
        </button>
        <button class="ghost" on.click={@shows_help = true}>
          <Icon name={icons.scroll_text}/>"Rules"
        </button>
      </nav>
    </header>
    <main>
      match address.arrival {
        :here => <Occasion key={game.wedding.id.key()}/>
        :waiting => <Notice text="The families are fetching their charts from the attic…"/>
        :unknown => <Notice text="There’s no such wedding. The album has some that are waiting."/>
        :failed => <Notice text="The charts didn’t arrive. Check your connection, and reload."/>
      }
    </main>
    if @shows_album { <AlbumDialog on.close={@shows_album = false}/> }
    if @shows_help { <HelpDialog on.close={@shows_help = false}/> }
    <tooltips.Tooltips/>
  </div>
}

view Notice(text: Str) { <p class="notice" role="status">{text}</p> }

view Occasion() {
  <hgroup>
    <h1>{game.wedding.title()}</h1>
    <GradeBadge grade={game.wedding.puzzle.grade}/>
    <p>{game.wedding.story}</p>
  </hgroup>
  if game.is_finished { <Finale/> } else { <Workbench/> }
}

view Workbench() {
  var pointed_at: Place? = none

  <div class="bench">
    <ChartCard side={:left} pointed_at={edit @pointed_at}/>
    <OverlapMap/>
    <ChartCard side={:right} pointed_at={edit @pointed_at}/>
  </div>
  <div class="dock">
    <AdviceCard/>
    <Toolbar/>
  </div>
}
