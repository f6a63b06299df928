// The head of the form, with the totals for the whole paper in boxes.
import ./desk
import ./news
import ./press

pub view Masthead() {
  live totals = news.totals(desk.dummy)
  live pages = press.color_pages(desk.dummy).map(page => "{page}")
  live sides = press.color_sides(desk.dummy).size
  live waiting = desk.dummy.count_on_slip()

  <header class="masthead">
    <hgroup>
      <h1>"The Tamarack Courier"</h1>
      <p>"Advertising dummy · 8 pages · 5 col × 12 in"</p>
    </hgroup>
    if @waiting > 0 {
      <p class="unplaced">"{@waiting.with_noun("ad", "ads")} still on the slip"</p>
    }
    <dl class="totals">
      <div>
        <dt>"Ads, col. in."</dt>
        <dd>"{@totals.ad_inches} "<small>"{@totals.ad_percent}%"</small></dd>
      </div>
      <div class="for-news"><dt>"News, col. in."</dt><dd>"{@totals.news_inches}"</dd></div>
      <div class="color-pages" class.in-color={@sides > 0}>
        <dt>"Pages in color"</dt>
        <dd>
          match @pages.size {
            0 => "None"
            8 => "All"
            else => "{@pages.join(", ")}"
          }
        </dd>
      </div>
      <div class="color-charge" class.in-color={@sides > 0}>
        <dt>"Color charge"</dt>
        <dd>
          "${press.color_charge(desk.dummy)} "<small>{@sides.with_noun("side", "sides")}</small>
        </dd>
      </div>
    </dl>
  </header>
}
