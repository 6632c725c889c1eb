// Tansy herself, standing on `at`.
import ./geometry { Point }

pub view Tansy(at: Point, is_walking: Bool) {
  <g
    class="tansy"
    class.walking={is_walking}
    transform="{at.translation()} scale(1.15)"
    aria-hidden="true"
  >
    <ellipse class="shadow" rx="11" ry="3.5"/>
    <g class="figure">
      <path class="leg" d="M -3.5 -10 v 9"/>
      <path class="leg other" d="M 3.5 -10 v 9"/>
      <path d="M -4 -23 l -8 8 M 4 -23 l 8 8"/>
      <path class="coat" d="M -4.5 -26 h 9 l 5.5 17 h -20 Z"/>
      <path class="hair" d="M -7 -35 q -9 0 -8 9 q 7 -1 8 -9 M 7 -35 q 9 0 8 9 q -7 -1 -8 -9"/>
      <circle class="face" cy="-33" r="8.5"/>
      <path class="hair" d="M -8.5 -33 a 8.5 8.8 0 0 1 17 0 q -6 -1 -9 -5 q -3 4 -8 5 Z"/>
      <path class="eyes" d="M -3 -31.5 h 0 M 3 -31.5 h 0"/>
      <path class="juice" d="M -2.5 -28 q 2.5 2 5 0"/>
    </g>
  </g>
}
