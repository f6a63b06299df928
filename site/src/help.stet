import widgets/dialog
import widgets/shortcuts

import ./keys
import ./press

pub view Help(on.close) {
  <dialog.Dialog aria-label="How it works" class="help" on.close={on.close()}>
    // The focus would otherwise go to Close, and scroll past the beginning.
    <h2 tabindex="-1" autofocus>"How it works"</h2>
    <p>
      "A page is five columns by twelve inches, or 60 column inches. What the ads don't take is "
      "left for news, and the penciled figures give the open depth of each column."
    </p>
    <p>
      "Each page is drawn above or below the one that shares its side of a sheet. A color ad on "
      "either makes the side color, for ${press.dollars_per_color_side}, and more color there is "
      "free. Gather moves a side's color ads to sides that you're already paying for."
    </p>
    <p>
      <b>"Change booking"</b>" opens a picked ad's details for you to alter. On a page, the ad "
      "grows or shrinks from its bottom outside corner. If the page won't take it then, the form "
      "warns you, and saving sends it back to the slip."
    </p>
    <p>
      <b>"Sold for"</b>" holds an ad to one page, or to the right-hand pages, and gives it a pin. "
      "Other pages are dimmed while you hold it, and refuse it. Choose when you book the ad, or "
      "pick it up and press Sold for."
    </p>
    <p>
      <b>"Keep"</b>", under each page, is the column inches kept for news. Type a whole number, up "
      "to the page's present news, and the page refuses any ad that would leave less."
    </p>
    <p>
      <b>"Place the slip"</b>" places each waiting ad that fits, sold ones first, and moves no "
      "others. It stacks them from the bottom outside corner, uses color that you're already paying "
      "for, and spares the front page. It and Gather both obey Sold for and Keep."
    </p>
    <p>
      "Drag an ad, or click it and then its new place. From the keyboard, Enter picks an ad up, "
      "1 to 8 choose its page, and Enter puts it down."
    </p>
    <shortcuts.Sheet commands={keys.listed}/>
    <footer><button class="primary" on.click={on.close()}>"Close"</button></footer>
  </dialog.Dialog>
}
