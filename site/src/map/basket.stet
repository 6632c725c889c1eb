// The basket, heaped with a berry for each handful.
import ./brambles { Berry }

// Where each handful lies, from the bottom of the heap to the top.
const heap = [
  (-10, 0), (10, 0), (-29, 1), (29, 1), (0, -14), (-19, -13), (19, -13), (-10, -27), (10, -27),
  (-28, -24), (28, -24),
]

pub view Basket(size: Int, certain: Int, possible: Int) {
  <svg
    class="basket"
    viewBox="-50 -52 100 100"
    role="img"
    aria-label="A basket with {min(certain, size)} of {size} handfuls"
  >
    <BasketDrawing size={size} certain={certain} possible={possible}/>
  </svg>
}

pub view BasketDrawing(size: Int, certain: Int, possible: Int) {
  <path class="handle" d="M -41 12 C -48 -68 48 -68 41 12"/>
  for i, (x, y) in heap key i {
    if i >= size { continue }
    <g transform="translate({x} {y})">
      if i < certain {
        <g class="picked" style.animation-delay="{60 * i}ms"><Berry/></g>
      } else {
        <circle class="room" class.possible={i < possible} r="8"/>
      }
    </g>
  }
  <path class="wicker" d="M -41 12 l 7 27 q 2 6 9 6 h 50 q 7 0 9 -6 l 7 -27 Z"/>
  <path
    class="weave"
    d="M -37 25 h 74 M -34 35 h 68 M -24 14 l 3 30 M -8 14 l 1 30 M 8 14 l -1 30 M 24 14 l -3 30"
  />
  <rect class="wicker" x="-45" y="8" width="90" height="8" rx="4"/>
}
