// All of the map that stays the same through a game.
import ../rules/levels { Level }
import ./countryside { fields, trees }
import ./geometry { Point, curve, height, width }

table Crop | pattern: Literal {
  wheat    | "url(#wheat)"
  pasture  | "url(#pasture)"
  furrows  | "url(#furrows)"
  hay      | "url(#hay)"
  meadow   | "url(#meadow)"
}

pub view Scenery(level: Level) {
  <g aria-hidden="true">
    <Patterns/>
    <rect width={width} height={height} fill="url(#woodland)"/>
    for i, field in fields(level) key i {
      crop = Crop.all[i % Crop.all.size]
      <path d={field.outline} fill={crop.pattern}/>
      match crop {
        :pasture => <Sheep at={field.middle()}/>
        :hay => <Haystacks at={field.middle()}/>
        else => {}
      }
    }
    for i, tree in trees(level) key i {
      <g class="tree shade-{tree.shade}" transform="{tree.at.translation()} scale({tree.size})">
        <ellipse class="shadow" cx="3" cy="15" rx="15" ry="5"/>
        <path class="trunk" d="M 0 15 V 0"/>
        <path class="crown" d="M -9 8 a 9 9 0 0 1 -3 -16 a 12 12 0 0 1 24 0 a 9 9 0 0 1 -3 16 Z"/>
        <path class="glint" d="M -7 -9 a 7 7 0 0 1 7 -6"/>
      </g>
    }
    <Lanes level={level}/>
  </g>
}

view Lanes(level: Level) {
  for id, lane in level.village.lanes key id {
    if lane.is_road { continue }
    path = curve(level, id).path()
    <path class="hedge" d={path}/>
    <path class="hedge leaves" d={path}/>
  }
  for id, lane in level.village.lanes key id {
    path = curve(level, id).path()
    if lane.is_road {
      <path class="curb" d={path}/>
      <path class="road" d={path}/>
      <path class="road-line" d={path}/>
    } else {
      <path class="track" d={path}/>
    }
  }
}

// A short length of road, for the map's key.
pub view RoadSample() {
  <g class="sample">
    <path class="curb" d="M -32 0 h 64"/>
    <path class="road-sample" d="M -32 0 h 64"/>
    <path class="road-line" d="M -28 0 h 60"/>
  </g>
}

view Patterns() {
  <defs>
    <pattern id="woodland" width="70" height="56" patternUnits="userSpaceOnUse">
      <rect width="70" height="56" fill="#b7cb92"/>
      <path
        class="tuft"
        stroke="#a2ba7b"
        d="M 14 18 l -2 -5 m 2 5 l 3 -6 M 50 44 l -2 -5 m 2 5 l 3 -6"
      />
    </pattern>
    <pattern id="wheat" width="22" height="24" patternUnits="userSpaceOnUse">
      <rect width="22" height="24" fill="#f1dd9c"/>
      <path
        class="tuft"
        stroke="#e2c676"
        d="M 5 10 v -7 m -2 1 l 2 3 l 2 -3 M 16 22 v -7 m -2 1 l 2 3 l 2 -3"
      />
    </pattern>
    <pattern id="pasture" width="46" height="40" patternUnits="userSpaceOnUse">
      <rect width="46" height="40" fill="#cfdfa4"/>
      <path
        class="tuft"
        stroke="#b6cc86"
        d="M 10 12 l -2 -5 m 2 5 l 3 -6 M 33 32 l -2 -5 m 2 5 l 3 -6"
      />
    </pattern>
    <pattern
      id="furrows"
      width="12"
      height="12"
      patternUnits="userSpaceOnUse"
      patternTransform="rotate(28)"
    >
      <rect width="12" height="12" fill="#e3c9a0"/>
      <rect width="4" height="12" fill="#d9bb8e"/>
    </pattern>
    <pattern
      id="hay"
      width="28"
      height="28"
      patternUnits="userSpaceOnUse"
      patternTransform="rotate(-50)"
    >
      <rect width="28" height="28" fill="#e6e2a6"/>
      <rect width="14" height="28" fill="#dfdb99"/>
    </pattern>
    <pattern
      id="meadow"
      width="44"
      height="44"
      patternUnits="userSpaceOnUse"
      patternTransform="rotate(15)"
    >
      <rect width="44" height="44" fill="#c3d9a0"/>
      <circle cx="9" cy="10" r="1.8" fill="#fffdf2"/>
      <circle cx="31" cy="19" r="1.6" fill="#f1d25f"/>
      <circle cx="19" cy="35" r="1.8" fill="#fffdf2"/>
    </pattern>
  </defs>
}

view Sheep(at: Point) {
  for i, (x, y, facing) in [(-18, -8, 1), (17, 2, -1), (-6, 17, 1)] key i {
    <g transform="{at.translation()} translate({x} {y}) scale({facing} 1)">
      <path class="tuft" stroke="#5b4a3f" d="M -4 4 v 5 M 4 4 v 5"/>
      <ellipse rx="9" ry="6" fill="#fffdf4"/>
      <ellipse cx="9" cy="-1" rx="3.6" ry="2.8" fill="#5b4a3f"/>
    </g>
  }
}

view Haystacks(at: Point) {
  for i, (x, y) in [(-13, -2), (13, 12)] key i {
    <g transform="{at.translation()} translate({x} {y})">
      <path d="M -12 6 q 1 -20 12 -21 q 11 1 12 21 Z" fill="#dcb95e"/>
      <path class="tuft" stroke="#bf9840" d="M -5 3 q 0 -7 2 -11 M 4 3 q 0 -5 -1 -8"/>
    </g>
  }
}
