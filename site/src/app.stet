import ./levels { levels }
import ./map/geometry { height, position, width }
import ./map/landmarks
import ./map/scenery { Scenery }

view Page() {
  <main class="light">
    <h1>"The Long Way Home"</h1>
    for i, level in levels key i {
      <svg viewBox="0 0 {width} {height}" role="img" aria-label={level.name}>
        <Scenery level={level}/>
        for id, place in level.places key id {
          <g transform={position(level, id).translation()}>
            <landmarks.Drawing landmark={place.landmark}/>
          </g>
        }
      </svg>
    }
  </main>
}
