// How to play, in a few lines.
import icons { Icon }

pub view Guide() {
  <ul class="guide">
    <Tip icon={icons.circle_plus} title="Stack">
      "in the hollows. Tall piles draw more shoppers."
    </Tip>
    <Tip icon={icons.hand} title="Plug">
      "the hole before a shopper lets go, or wedge the orange that their hand is over."
    </Tip>
    <Tip icon={icons.rotate_cw} title="Turn">
      "a display by dragging it. Shoppers take the best that they can see, and pay most for a leaf."
    </Tip>
    <Tip icon={icons.trash_2} title="Bin">
      "mold before it spreads. Flies mean that some is hidden."
    </Tip>
  </ul>
}

view Tip(icon: icons.Drawing, title: Str, children: view()) {
  <li><Icon name={icon}/><span><b>{title}</b>" " children()</span></li>
}
