// The three hoops, the labels that name them, and how they lie on the floor.
import json { Json }
import ./floor { Spot, can_rest, surrounds }

pub table Hoop | title: Str {
  red          | "Red"
  yellow       | "Yellow"
  blue         | "Blue"
}

pub Hoop is Json

// A set of hoops. It's what a bottle's dots ask for, and it also names a region of the floor.
pub data Label { red: Bool = false, yellow: Bool = false, blue: Bool = false }

pub fn Label.has(self, hoop: Hoop) -> Bool {
  match hoop {
    :red => @red
    :yellow => @yellow
    :blue => @blue
  }
}

pub fn Label.is_blank(self) -> Bool { self == Label {} }

pub fn Label.hoops(self) -> List<Hoop> { Hoop.all.filter(hoop => @has(hoop)) }

// Where each hoop lies. One that's in the hand or in the air has no spot.
pub data Arrangement { red: Spot? = none, yellow: Spot? = none, blue: Spot? = none }

pub fn Arrangement.spot(self, hoop: Hoop) -> Spot? {
  match hoop {
    :red => @red
    :yellow => @yellow
    :blue => @blue
  }
}

pub fn Arrangement.put(edit self, hoop: Hoop, spot: Spot?) {
  claim @spot(hoop) == spot
  claim every other: Hoop { other == hoop or @spot(other) == old @spot(other) }

  match hoop {
    :red => @red = spot
    :yellow => @yellow = spot
    :blue => @blue = spot
  }
}

pub fn Arrangement.is_around(self, hoop: Hoop, bottle: Spot) -> Bool {
  @spot(hoop) is some(center) and surrounds(center, bottle)
}

pub fn Arrangement.around(self, bottle: Spot) -> Label {
  claim every hoop: Hoop { result.has(hoop) == @is_around(hoop, bottle) }

  Label {
    red: @is_around(:red, bottle),
    yellow: @is_around(:yellow, bottle),
    blue: @is_around(:blue, bottle),
  }
}

// Whether every hoop that's down could really lie where it is.
pub fn Arrangement.fits_among(self, bottles: [Spot]) -> Bool {
  claim result == (every hoop: Hoop {
    if @spot(hoop) is some(center) { can_rest(center, bottles) }
  })

  fits(@red, bottles) and fits(@yellow, bottles) and fits(@blue, bottles)
}

fn fits(spot: Spot?, bottles: [Spot]) -> Bool {
  center = spot else return true
  can_rest(center, bottles)
}
