// A traveler's portrait: a woman in a hijab, or a man in a peci. Elders have a gold ring.
import icons { Icon }
import ../rules/web { Traveler }

pub view Figure(traveler: Traveler, is_elder: Bool) {
  <g class="figure {traveler.sex.name}" class.elder={is_elder} aria-hidden="true">
    <circle class="disc" r="23"/>
    if traveler.sex == :woman {
      <path
        class="cloth"
        d="M-15 16Q-12 8 -12 -3A12 13 0 0 1 12 -3Q12 8 15 16A22 22 0 0 1 -15 16Z"
      />
      <ellipse class="skin" cy="-2" rx="7" ry="8"/>
    } else {
      <path class="cloth" d="M-15 16Q-13 8 0 8Q13 8 15 16A22 22 0 0 1 -15 16Z"/>
      <ellipse class="skin" cy="-2" rx="8.5" ry="9.5"/>
      if is_elder {
        <path class="beard" d="M-7 2Q0 6 7 2Q6 12 0 12Q-6 12 -7 2Z"/>
      }
      <path class="cap" d="M-9 -6L-8 -15Q0 -17 8 -15L9 -6Z"/>
    }
    <circle class="ring" r="23"/>
    if traveler.uses_wheelchair {
      <g class="wheelchair" transform="translate(19 -17)">
        <circle r="10"/>
        <g transform="translate(-7 -7) scale(0.58)"><Icon name={icons.accessibility}/></g>
      </g>
    }
  </g>
}
