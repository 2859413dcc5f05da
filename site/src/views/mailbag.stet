// The day's mail, from which the player picks the next address.
import icons { Icon }
import ../game
import ../rules/goods
import ../rules/round { orders_a_day }
import ../rules/villages { Village }
import ../words

pub view Mailbag() {
  <section class="mailbag">
    <header>
      <h2>"Day {game.day_number}"</h2>
      if game.total_stars > 0 {
        <p class="hint total-stars" data-tip="Stars earned so far">"★ {game.total_stars}"</p>
      }
      <p class="hint tally">"{game.today.served_count()} of {orders_a_day} delivered"</p>
    </header>
    <ul aria-label="Mailbag">
      for i, village in game.today.round.villages() key i {
        <Envelope village={village} contents={goods.packed_on(game.day_number, i).title}/>
      }
    </ul>
  </section>
}

view Envelope(village: Village, contents: Str) {
  live is_served = game.today.is_served(village)
  live mark = game.today.round.mark_on(village)

  <li>
    <button
      class="plain"
      class.served={@is_served}
      aria-label="Mail for {village.title}{if @is_served { ", delivered" } else { "" }}"
      aria-description={@mark.map(it => words.limit(it))}
      aria-pressed={game.address == village}
      disabled={not game.today.can_release(village)}
      on.click={game.pick(village)}
    >
      <span class="label">
        <strong>{village.title}</strong>
        <small class="contents">{contents}</small>
        if @mark is some(mark) { <small class="mark">{words.limit(mark)}</small> }
      </span>
      if @mark is some(mark) { <span class="tag">{words.care(mark)}</span> }
      if @is_served {
        <span class="postmark">"Delivered"</span>
      } else {
        <span class="stamp"><Icon name={icons.mail}/></span>
      }
    </button>
  </li>
}
