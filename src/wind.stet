// The wind still comes from the Rust model's tables, and is checked here before it's used.
import ./old_model { OldModel, RawStorm }

const max_storms = 123  // A storm lasts a day, and the longest season lasts four months.
const max_speed = 60    // In meters a second. This is well above the Sahel's hardest squalls.

// Where a wind comes from. It carries sand this many cells to the east and to the south in a step.
pub table Compass | bearing: Int | step_east: Int | step_south: Int {
  north           | 0            | 0              | 1
  north_east      | 45           | -1             | 1
  east            | 90           | -1             | 0
  south_east      | 135          | -1             | -1
  south           | 180          | 0              | -1
  south_west      | 225          | 1              | -1
  west            | 270          | 1              | 0
  north_west      | 315          | 1              | 1
}

pub type Speed = Int where 0 <= it <= max_speed
pub data Storm { from: Compass, speed: Speed }

// Seasons count from 0, and a run starts with the harmattan.
pub fn season_title(season: Size) -> Text {
  name = ["harmattan", "hot season", "rains", "harvest"][season % 4]
  "season {season + 1} ({name} of year {season / 4 + 1})"
}

pub type Fault = too_many_storms(Size) | impossible_storm(RawStorm)
pub data BadWind { seed: u64, season: Size, fault: Fault }

pub fn BadWind.message(self) -> Text {
  what = match @fault {
    :too_many_storms(count) => "{count} storms, and a season has room for {max_storms}"
    :impossible_storm(raw) => "a storm of {raw.speed} m/s from {raw.bearing} degrees, and a storm "
      + "has to be 0 to {max_speed} m/s from one of the eight compass points"
  }

  "in {season_title(@season)}, the Rust wind tables gave {what}"
}

// Returns the season's storms in order.
pub fn storms_of(seed: u64, season: Size) -> List<Storm> {
  claim if succeeds {
    last OldModel.storms(seed: seed, season: season) returned raw and is_faithful(result, raw)
  }

  check_storms(OldModel.storms(seed, season)) catch fault { fail BadWind { seed, season, fault } }
}

spec fn is_faithful(storms: [Storm], raw: [RawStorm]) -> Bool {
  storms.size == raw.size and every at, storm in storms {
    storm.from.bearing == raw[at].bearing and storm.speed == raw[at].speed
  }
}

spec fn is_possible(raw: RawStorm) -> Bool {
  0 <= raw.bearing < 360 and raw.bearing % 45 == 0 and 0 <= raw.speed <= 60
}

fn check_storms(raw: [RawStorm]) -> List<Storm> {
  // Bad wind is refused. It's never rounded, clamped or skipped.
  claim succeeds == (raw.size <= 123 and every storm in raw { is_possible(storm) })
  claim if succeeds { is_faithful(result, raw) }

  if raw.size > max_storms { fail Fault.too_many_storms(raw.size) }

  var storms = List<Storm>()
  for storm in raw {
    storms.push(check_storm(storm) else fail Fault.impossible_storm(storm))
  }

  storms
}

fn check_storm(raw: RawStorm) -> Storm? {
  from = try Compass.all.first_where(point => point.bearing == raw.bearing)
  Storm { from, speed: try Speed.of(raw.speed) }
}
