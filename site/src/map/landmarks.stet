// A small drawing of each place. It stands on the origin, and is about 60 units each way.
import ../rules/levels { Landmark }

pub view Drawing(landmark: Landmark) {
  <g class="landmark">
    match landmark {
      :barn => {
        <path class="red" d="M -25 0 v -22 l 9 -14 l 16 -8 l 16 8 l 9 14 v 22 Z"/>
        <path class="cream" d="M -11 0 v -20 h 22 v 20 Z M -4 -28 v -7 h 8 v 7 Z"/>
        <path d="M -11 0 l 22 -20 M 11 0 l -22 -20"/>
      }
      :church => {
        <path class="stone" d="M -24 0 v -32 h 17 v 14 h 33 v 18 Z"/>
        <path class="slate" d="M -26 -32 l 10.5 -24 l 10.5 24 Z M -7 -18 v -11 h 28 l 7 11 Z"/>
        <path class="wood" d="M -20 0 v -9 a 4.5 4.5 0 0 1 9 0 v 9 Z"/>
        <path
          class="gold"
          d="M 1 -5 v -6 a 3 3 0 0 1 6 0 v 6 Z M 14 -5 v -6 a 3 3 0 0 1 6 0 v 6 Z"
        />
        <circle class="cream" cx="-15.5" cy="-24" r="3.5"/>
      }
      :dovecote => {
        <path class="wood" d="M -3 0 v -16 h 6 v 16 Z"/>
        <path class="cream" d="M -15 -16 v -19 h 30 v 19 Z"/>
        <path class="red" d="M -20 -35 l 20 -16 l 20 16 Z"/>
        <path
          class="ink"
          d="M -9 -20 v -6 a 2.5 2.5 0 0 1 5 0 v 6 Z M 4 -20 v -6 a 2.5 2.5 0 0 1 5 0 v 6 Z"
        />
        <path d="M 19 -48 q 4 -4 6 1 q 3 -5 7 -2 M -32 -40 q 3 -4 5 1 q 3 -4 6 -1"/>
      }
      :forge => {
        <path class="stone" d="M -24 0 v -22 h 48 v 22 Z M 10 -30 v -16 h 9 v 16 Z"/>
        <path class="slate" d="M -28 -22 l 8 -14 h 40 l 8 14 Z"/>
        <path class="fire" d="M -17 0 v -8 a 9 9 0 0 1 18 0 v 8 Z"/>
        <path d="M 10 -7 v -5 a 4 4 0 0 1 8 0 v 5"/>
        <path class="smoke" d="M 15 -51 q -3 -4 2 -6 q 5 -1 4 -5"/>
      }
      :hives => {
        <path class="wood" d="M -29 -6 h 58 v 4 h -58 Z M -22 -2 v 4 M 22 -2 v 4"/>
        for x in [-14, 14] {
          <g transform="translate({x} -6)">
            <path class="gold" d="M -12 0 q -1 -27 12 -27 q 13 0 12 27 Z"/>
            <path d="M -11.5 -9 h 23 M -10 -18 h 20"/>
            <path class="ink" d="M -2.5 0 v -2 a 2.5 2.5 0 0 1 5 0 v 2 Z"/>
          </g>
        }
        <circle class="gold" cx="0" cy="-40" r="2.4"/>
        <circle class="gold" cx="12" cy="-45" r="2.4"/>
      }
      :home => {
        <path class="red" d="M 12 -36 v -16 h 8 v 16 Z"/>
        <path class="cream" d="M -27 0 v -24 h 54 v 24 Z"/>
        <path
          class="gold"
          d="M -33 -21 q 2 -22 14 -23 h 38 q 12 1 14 23 q -22 3 -25 -2 q -8 -8 -16 0 q -3 5 -25 2 Z"
        />
        <path class="berry" d="M -6 0 v -12 a 6 6 0 0 1 12 0 v 12 Z"/>
        <path class="water" d="M -21 -7 v -8 h 9 v 8 Z M 12 -7 v -8 h 9 v 8 Z"/>
        <path class="smoke" d="M 16 -57 q -3 -4 2 -6 q 5 -1 4 -5"/>
      }
      :inn => {
        <path class="cream" d="M -22 0 v -32 h 40 v 32 Z"/>
        <path class="red" d="M -26 -32 l 8 -13 h 32 l 8 13 Z"/>
        <path d="M -22 -17 h 40 M -9 -17 v -15 M 5 -17 v -15 M -22 -17 l 13 -15 M 18 -17 l -13 -15 M 18 -26 h 14"/>
        <path class="wood" d="M -7 0 v -12 h 10 v 12 Z"/>
        <path class="gold" d="M 22 -24 h 10 v 10 h -10 Z"/>
      }
      :mill => {
        <path class="stone" d="M -15 0 l 6 -32 h 18 l 6 32 Z"/>
        <path class="red" d="M -11 -32 q 11 -19 22 0 Z"/>
        <path class="wood" d="M -4 0 v -8 a 4 4 0 0 1 8 0 v 8 Z"/>
        <g transform="translate(0 -33) rotate(35)">
          <path
            class="cream"
            d="M 0 0 v -27 h 8 v 20 h -8 M 0 0 h 27 v 8 h -20 v -8 M 0 0 v 27 h -8 v -20 h 8 M 0 0 h -27 v -8 h 20 v 8"
          />
        </g>
      }
      :oak => {
        <path class="wood" d="M -9 0 q 5 -6 4 -22 h 10 q -1 16 4 22 Z"/>
        <path
          class="leaf"
          d="M -17 -16 a 11 11 0 0 1 -5 -20 a 12 12 0 0 1 14 -12 a 12 12 0 0 1 19 1 a 11 11 0 0 1 11 12 a 10 10 0 0 1 -5 19 Z"
        />
        <path d="M -14 -30 q 3 4 8 2 M 4 -37 q 4 3 8 0 M 6 -24 q 3 2 7 0"/>
      }
      :orchard => {
        for i, (x, y) in [(0, -12), (-18, 0), (18, 0)] key i {
          <g transform="translate({x} {y})">
            <path class="wood" d="M -2 0 v -12 h 4 v 12 Z"/>
            <circle class="leaf" cy="-22" r="13"/>
            <path class="apples" d="M -6 -21 h 0 M 2 -28 h 0 M 5 -17 h 0"/>
          </g>
        }
      }
      :pond => {
        <path
          class="water"
          d="M -31 -10 q 0 -16 24 -16 q 14 -4 28 1 q 14 6 8 17 q -6 10 -30 9 q -30 1 -30 -11 Z"
        />
        <path
          class="cream"
          d="M -9 -17 q 6 3 11 0 q -2 -11 5 -11 q 5 1 3 7 q 3 12 -8 12 q -10 0 -11 -8 Z"
        />
        <path class="fire" d="M 11 -26 l 5 2 l -5 2 Z"/>
        <path d="M -24 -18 l -2 -14 M -19 -20 l 1 -17"/>
        <path class="rushes" d="M -26 -31 l -1 -6 M -18 -36 v -6"/>
      }
      :school => {
        <path class="cream" d="M -5 -36 v -11 h 10 v 11 Z"/>
        <path class="brick" d="M -26 0 v -23 h 52 v 23 Z"/>
        <path class="slate" d="M -30 -23 l 9 -14 h 42 l 9 14 Z M -8 -47 l 8 -8 l 8 8 Z"/>
        <path class="cream" d="M -21 -7 v -10 h 10 v 10 Z M 11 -7 v -10 h 10 v 10 Z"/>
        <path class="leaf" d="M -5 0 v -16 h 10 v 16 Z"/>
      }
      :stones => {
        <path
          class="stone"
          d="M -17 0 l 1 -30 h 10 l 1 30 Z M 5 0 l 1 -30 h 10 l 2 30 Z M -21 -30 l 1 -10 l 40 1 l 1 9 Z"
        />
        <path class="stone" d="M -32 0 l 2 -16 l 6 -2 l 2 18 Z M 23 0 l 1 -13 l 7 1 l 2 12 Z"/>
      }
      :well => {
        <path d="M -14 -15 v -20 M 14 -15 v -20 M -14 -29 h 34 v 5 M 0 -29 v 6"/>
        <path
          class="stone"
          d="M -18 0 v -15 h 36 v 15 Z M -18 -7.5 h 36 M -6 -15 v 7.5 M 7 -15 v 7.5 M 0 0 v -7.5"
        />
        <path class="red" d="M -22 -34 l 8 -12 h 28 l 8 12 Z"/>
        <path class="wood" d="M -4 -24 h 8 l -1 6 h -6 Z"/>
      }
    }
  </g>
}
