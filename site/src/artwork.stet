// A sketch of an ad as it will print, which fills whatever box it's drawn in.
import icons { Icon }
import ./ad_layout
import ./booking { Booking, Trade }
import ./grid

// Each trade has a picture, and a color for when the ad is booked in color.
table style(trade: Trade) -> (icons.Drawing, Literal) {
  :shop     => (icons.shopping_bag, "#b3471d")
  :grocer   => (icons.apple, "#2c7a39")
  :bakery   => (icons.croissant, "#b4560c")
  :diner    => (icons.coffee, "#1271b5")
  :florist  => (icons.flower_2, "#bd2f7c")
  :hardware => (icons.hammer, "#b8360f")
  :motors   => (icons.truck, "#c9282d")
  :property => (icons.house, "#0b7570")
  :bank     => (icons.landmark, "#1d4f9c")
  :health   => (icons.heart_pulse, "#087891")
  :animals  => (icons.paw_print, "#8f5318")
  :farm     => (icons.wheat, "#5f7412")
  :barber   => (icons.scissors, "#b71f45")
  :music    => (icons.music, "#4a45b0")
  :theater  => (icons.drama, "#6f2fa3")
  :books    => (icons.book_open, "#8d2749")
  :notice   => (icons.gavel, "#2b5d8c")
}

pub view Artwork(booking: Booking, shows_size: Bool = true) {
  live layout = ad_layout.lay_out(booking)
  (picture, color) = style(booking.trade)

  <span
    class="artwork set-{@layout.style.name}"
    class.in-color={booking.ink == :color}
    class.shallow={@layout.size is none}
    style.--inches="{booking.size.inches}"
    style.--color={color}
    aria-hidden="true"
  >
    <span class="frame">
      if @layout.picture is some(side) {
        <Icon name={picture} class="picture" style.font-size="{side}%"/>
      }
      <span class="words">
        <b style.font-size="{@layout.name.type_size}%">{@layout.name.lines.join("\n")}</b>
        if @layout.slogan is some(slogan) {
          <i style.font-size="{slogan.type_size}%">{slogan.lines.join("\n")}</i>
        }
      </span>
      <span class="marks">
        if booking.sold_for != :anywhere { <Icon name={icons.pin} class="pin"/> }
        if shows_size and @layout.size is some(size) {
          <span class="size" style.font-size="{size.type_size}%">{size.lines.join("")}</span>
        }
      </span>
    </span>
  </span>
}

// The ad's shape on a very small page.
pub view Thumbnail(booking: Booking) {
  size = booking.size

  <svg class="thumbnail" viewBox="0 0 10 12" aria-hidden="true">
    <rect
      y={grid.page_inches - size.inches}
      width={size.columns * 2}
      height={size.inches}
      fill={if booking.ink == :color { style(booking.trade).1 } else { "#4a463f" }}
    />
  </svg>
}
