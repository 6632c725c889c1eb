// The villages that can be played, from the smallest to the largest.
import ./village { Lane, LaneId, Minutes, PlaceId, Village }

// These are in alphabetical order, and so are each level's places. That's what makes her rule for
// ties one that a player can see: she heads for the place that comes first in the alphabet.
pub table Landmark | label: Str {
  barn             | "Barn"
  church           | "Church"
  dovecote         | "Dovecote"
  forge            | "Forge"
  hives            | "Hives"
  home             | "Home"
  inn              | "Inn"
  mill             | "Mill"
  oak              | "Oak"
  orchard          | "Orchard"
  pond             | "Pond"
  school           | "School"
  stones           | "Stones"
  well             | "Well"
}

pub data Place { landmark: Landmark, x: F64, y: F64 }

// A handful of berries makes a lane feel a minute shorter.
pub type Handfuls = Int where it >= 1

pub data Level {
  name: Text,
  places: List<Place>,
  village: Village,
  patches: List<Handfuls>,  // No two are the same size.
  afternoons: Int,
  basket: Handfuls,
  picking_minutes: Minutes,
}

pub fn Level.place_name(self, place: PlaceId) -> Str { @places[place].landmark.label }

pub fn Level.lane_name(self, id: LaneId) -> Text {
  lane = @village.lanes[id]
  "{@place_name(lane.from)}–{@place_name(lane.to)}"
}

pub const levels: List<Level> = [little_dawdle(), amblewick(), long_tarrying()]

// Where it is in `levels`, counting from 0.
pub fn Level.position(self) -> Size {
  levels.find_where(level => level.name == @name) else panic("every level is listed")
}

// The next larger village, if there is one.
pub fn Level.next(self) -> Level? { levels.get(@position() + 1) }

fn little_dawdle() -> Level {
  places = [
    at(:barn, 125, 470), at(:church, 420, 115), at(:home, 775, 500), at(:mill, 745, 175),
    at(:oak, 430, 590), at(:pond, 440, 345), at(:school, 125, 175),
  ]
  village = join(places, [
    lane(:barn, :oak, 5), lane(:barn, :pond, 6), lane(:barn, :school, 5), lane(:church, :mill, 6),
    road(:church, :pond, 4), road(:church, :school, 5), lane(:home, :mill, 6), lane(:home, :oak, 5),
    road(:home, :pond, 6), lane(:mill, :pond, 6), lane(:oak, :pond, 4), lane(:pond, :school, 6),
  ])
  Level {
    name: "Little Dawdle",
    places,
    village,
    patches: [3, 2],
    afternoons: 7,
    basket: 5,
    picking_minutes: 22,
  }
}

fn amblewick() -> Level {
  places = [
    at(:barn, 100, 545), at(:church, 365, 105), at(:dovecote, 620, 105), at(:forge, 215, 335),
    at(:home, 805, 575), at(:inn, 560, 590), at(:mill, 805, 270), at(:oak, 610, 385),
    at(:pond, 335, 545), at(:school, 105, 125), at(:well, 430, 315),
  ]
  village = join(places, [
    lane(:barn, :forge, 6), lane(:barn, :pond, 4), lane(:church, :dovecote, 7),
    road(:church, :school, 6), road(:church, :well, 4), lane(:dovecote, :mill, 6),
    lane(:dovecote, :well, 6), lane(:forge, :pond, 5), lane(:forge, :school, 5),
    lane(:forge, :well, 5), lane(:home, :inn, 6), lane(:home, :mill, 7), road(:home, :oak, 5),
    lane(:inn, :oak, 6), lane(:inn, :pond, 5), lane(:mill, :oak, 4), road(:oak, :well, 3),
    lane(:pond, :well, 6),
  ])
  Level {
    name: "Amblewick",
    places,
    village,
    patches: [4, 3, 2],
    afternoons: 10,
    basket: 9,
    picking_minutes: 35,
  }
}

fn long_tarrying() -> Level {
  places = [
    at(:barn, 75, 345), at(:church, 330, 100), at(:dovecote, 555, 85), at(:forge, 275, 295),
    at(:hives, 100, 580), at(:home, 825, 605), at(:inn, 650, 450), at(:mill, 810, 115),
    at(:oak, 305, 520), at(:orchard, 520, 615), at(:pond, 455, 365), at(:school, 95, 115),
    at(:stones, 830, 345), at(:well, 630, 255),
  ]
  village = join(places, [
    lane(:barn, :forge, 5), lane(:barn, :hives, 7), lane(:barn, :school, 6),
    lane(:church, :dovecote, 6), road(:church, :forge, 6), road(:church, :school, 7),
    lane(:dovecote, :mill, 7), lane(:dovecote, :well, 4), lane(:forge, :oak, 6),
    road(:forge, :pond, 6), lane(:hives, :oak, 7), road(:home, :inn, 7), lane(:home, :orchard, 7),
    lane(:home, :stones, 7), lane(:inn, :orchard, 6), road(:inn, :pond, 5), lane(:inn, :stones, 5),
    lane(:inn, :well, 6), lane(:mill, :stones, 6), lane(:mill, :well, 6), lane(:oak, :orchard, 7),
    lane(:oak, :pond, 6), lane(:pond, :well, 6),
  ])
  Level {
    name: "Long Tarrying",
    places,
    village,
    patches: [5, 4, 3, 2],
    afternoons: 12,
    basket: 11,
    picking_minutes: 40,
  }
}

data Link { from: Landmark, to: Landmark, minutes: Minutes, is_road: Bool }

fn at(landmark: Landmark, x: F64, y: F64) -> Place { Place { landmark, x, y } }

fn lane(from: Landmark, to: Landmark, minutes: Minutes) -> Link {
  Link { from, to, minutes, is_road: false }
}

fn road(from: Landmark, to: Landmark, minutes: Minutes) -> Link {
  Link { from, to, minutes, is_road: true }
}

fn join(places: [Place], links: [Link]) -> Village {
  lanes = links.map(link => Lane {
    from: find(places, link.from),
    to: find(places, link.to),
    minutes: link.minutes,
    is_road: link.is_road,
  })

  Village { place_count: places.size, home: find(places, :home), lanes }
}

fn find(places: [Place], landmark: Landmark) -> PlaceId {
  places.find_where(place => place.landmark == landmark) else panic("a lane ends nowhere")
}
