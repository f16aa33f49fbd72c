// What the board's colors and marks mean.
import icons { Icon }

pub view Legend() {
  <ul class="legend" aria-label="Legend">
    <li><span class="band room"></span>"Bound to one room"</li>
    <li><Icon name={icons.heart}/>"Family"</li>
    <li><span class="band bus"></span>"Bound to one bus"</li>
    <li><Icon name={icons.hand_helping}/>"Helper"</li>
    <li><span class="band oversized"></span>"Too large to fit"</li>
    <li><span class="ring"></span>"Elder"</li>
    <li><span class="thread broken"></span>"Broken firm tie"</li>
    <li><span class="thread unmet"></span>"Unmet wish"</li>
    <li><Icon name={icons.lock}/>"Locked"</li>
  </ul>
}
