// One page of the dummy, with its ruled columns, its ads and its boxed totals.
import ./ad_button { AdButton }
import ./artwork { Artwork }
import ./clicks
import ./desk
import ./grid { Block, PageNumber, page_columns, page_inches }
import ./hand
import ./keep_field { KeepField }
import ./news
import ./pick
import ./press
import ./wording

pub view PageForm(number: PageNumber) {
  <article
    class="page"
    class.dimmed={hand.rules_out(number)}
    id="page-{number}"
    aria-label="Page {number}"
  >
    <h3><span class="sr-only">"Page "</span><b>"{number}"</b>" {wording.section(number)}"</h3>
    <Stamp number={number}/>
    <div class="grid" id="grid-{number}">
      for run in news.open_runs(desk.dummy, number) key run.spot {
        <Area block={run} class="run" aria-hidden="true"><span>"{run.size.inches}"</span></Area>
      }
      for id, ad in desk.dummy.ads key id {
        block = ad.block() else continue
        if block.spot.page == number {
          <Area block={block} class="placed">
            <AdButton id={id} ad={ad}><Artwork booking={ad.booking}/></AdButton>
          </Area>
        }
      }
      <Landing number={number}/>
    </div>
    <dl>
      <div><dt>"Ads"</dt><dd class="ad-inches">"{news.ad_inches(desk.dummy, number)}"</dd></div>
      <div class="for-news">
        <dt>"News, col. in."</dt>
        <dd class="news-inches">"{news.news_inches(desk.dummy, number)}"</dd>
      </div>
      <div
        class="keep"
        class.none={desk.dummy.keep(number) == 0}
        role="presentation"
        on.click={clicks.on_keep(event)}
      >
        <dt><label for="keep-{number}">"Keep"</label></dt>
        <dd><KeepField page={number}/></dd>
      </div>
    </dl>
  </article>
}

// While an ad is held, a stamp that its drop would add is penciled in, and one that it would take
// away is struck out.
view Stamp(number: PageNumber) {
  printing = press.printing(desk.dummy, number)
  after_drop = press.printing(hand.preview else desk.dummy, number)

  if printing != :black {
    <p class="stamp" class.struck={after_drop == :black}>
      "Color"
      if printing == :partners_color { <small>" with "<br/>"page {press.partner(number)}"</small> }
    </p>
  } else if after_drop != :black {
    <p class="penciled">"Color?"</p>
  }
}

// The outline of where the held ad would land.
view Landing(number: PageNumber) {
  if hand.held?.aim is some(:page(spot)) and spot.page == number and hand.ad is some(ad) {
    <Area
      block={Block { spot, size: ad.booking.size }}
      id="landing"
      class="landing"
      class.refused={hand.is_refused}
    >
      if pick.picked is not none and not hand.is_refused { <Artwork booking={ad.booking}/> }
    </Area>
  }
}

// A box that lies over a block of the grid.
view Area(block: Block, children: view(), ...div) {
  <div
    class="area"
    style.left="{percent(block.spot.left, page_columns)}%"
    style.top="{percent(block.spot.top, page_inches)}%"
    style.width="{percent(block.size.columns, page_columns)}%"
    style.height="{percent(block.size.inches, page_inches)}%"
    ...
  >
    children()
  </div>
}

fn percent(part: Int, whole: Int) -> F64 { 100.0 * F64(part) / F64(whole) }
