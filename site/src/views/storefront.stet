// A product page as shoppers see it, with a gap wherever a feature has been switched off.
import icons { Icon }
import ../features { Feature }
import ../rehearsal

pub view Storefront() {
  <figure class="storefront" aria-label="What shoppers see">
    <figcaption>"What shoppers see"</figcaption>
    <div class="picture"><Lantern/></div>
    <strong>"Silk sky lantern " <b>"$12"</b></strong>
    <Part feature={:reviews}><span class="stars">"★★★★★"</span>"2,318 reviews"</Part>
    <Part feature={:stock}><span class="scarce">"Only 14 left"</span></Part>
    <Part feature={:photos}><Icon name={icons.images}/>"86 photos"</Part>
    <Part feature={:videos}><Icon name={icons.circle_play}/>"12 videos"</Part>
    <Part feature={:suggestions}><Icon name={icons.sparkles}/>"You may like"</Part>
    <Part feature={:bundles}><Icon name={icons.boxes}/>"Three for $30"</Part>
    <Part feature={:delivery}><Icon name={icons.truck}/>"Arrives Friday"</Part>
    <Part feature={:gift_wrap}><Icon name={icons.gift}/>"Wrap it"</Part>
    <Part feature={:coupons}><Icon name={icons.ticket_percent}/>"Add a code"</Part>
    <div class="buy">"Buy now"</div>
  </figure>
}

view Part(feature: Feature, children: view()) {
  live is_on = rehearsal.sale.board.is_on(feature)

  <div class="part" class.gone={not @is_on}>
    if @is_on { children() }
  </div>
}

view Lantern() {
  <svg viewBox="0 0 40 40" aria-hidden="true">
    <circle cx="20" cy="21" r="17" fill="#ff9628" opacity="0.18"/>
    <path d="M10 17a10 10 0 0 1 20 0L26 32H14Z" fill="#ffb83d"/>
    <path d="M20 7C14 12 15 24 17 32M20 7C26 12 25 24 23 32" fill="none" stroke="#e8842a"/>
    <ellipse cx="20" cy="32" rx="6" ry="1.8" fill="#fff3c9"/>
  </svg>
}
