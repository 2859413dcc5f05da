// How to play.
import icons { Icon }
import widgets/dialog
import ../rules/day { balloons_a_day }
import ../rules/round { orders_a_day }
import ../rules/villages { walking_meters }
import ../words

pub view Help() {
  var is_open = false

  <button class="ghost" on.click={@is_open = true}>
    <Icon name={icons.book_open}/>"How to play"
  </button>
  if @is_open {
    <dialog.Dialog aria-label="How to play" on.close={@is_open = false}>
      <h2 tabindex="-1" autofocus>"How to play"</h2>
      <p>
        "{orders_a_day} villages are waiting for mail, and you have {balloons_a_day} balloons. The wind blows a different way at every height, and stays the same all day."
      </p>
      <ol>
        <li>
          <b>"Read the rings. "</b>
          "They drift on the same wind as your balloons, and give the chart a rough reading of each layer that they rise through."
        </li>
        <li>
          <b>"Set the balloon. "</b>
          "The height where it lets go matters most for direction. Less lift or a larger parachute keeps the parcel up longer, so it usually goes farther."
        </li>
        <li>
          <b>"Check the pencil. "</b>
          "The ✕ is the chart's best guess, and the parcel always lands inside the dashed square. The square shrinks to nothing as the chart gets surer. It's also left out when the parcel could land anywhere, and the note above Release then says so. Otherwise the note warns you if the wrong village would get a parcel at the ✕. Turn the pencil off for a harder game."
        </li>
        <li>
          <b>"Release. "</b>
          "The parcel goes to the nearest village within {words.amount(walking_meters, "m")}, or is lost. It counts only if that's the village on its label."
        </li>
      </ol>
      <p>
        "Each flight measures the layers that it climbs through, and three flights make a layer exact. So a quick, high flight early on can be worth a lost parcel."
      </p>
      <p>
        <b>"Marks. "</b>
        "From Day 2, some mail needs care. A fragile parcel breaks if its parachute is smaller than its envelope says, and an urgent one is late if its flight takes longer. The pad warns you of both. A parcel that arrives broken or late is spoiled, which counts as a miss, and the sender packs another."
      </p>
      <p>
        <b>"Gas. "</b>
        "From Day 2, each try starts with a full tank, and each release uses its lift in gas. The tank holds enough to deliver every parcel on the least lift that can, and a spare that shrinks each day until Day 13. The day ends if the gas runs out."
      </p>
      <p>
        <b>"Call it a day. "</b>
        "Once you've released a balloon, this button ends the try early. A parcel that's in the air lands first. You get the stars for your deliveries and hints for the rest, and can try again or start the next day."
      </p>
      <p>
        "Drag the island to turn it, or Tab to it and press ← or →. Tap a village to address the parcel. The ★ beside the day counts the stars that you've earned so far, and each day counts once, for its best try."
      </p>
      <footer>
        <button class="primary" on.click={@is_open = false}>"Back to the post"</button>
      </footer>
    </dialog.Dialog>
  }
}
