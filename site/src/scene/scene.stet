// The whole picture of a morning, and the parts of it that move between the rules' ticks.
import browser
import ../rules/bank { Foothold, footholds, ledge_count }
import ../rules/flight { Flight, eased }
import ../rules/flock { Bird, flock_size, player }
import ../rules/forecast { Forecast }
import ../rules/morning { Morning, swoops_a_morning }
import ../rules/vector { Vector }
import ./backdrop { Backdrop }
import ./brush { Pen, in_meters }
import ./camera { Camera, eye_behind, eye_close_to }
import ./clay
import ./crowd { Crowd }
import ./debris
import ./flier { Stance }
import ./guide
import ./plumage { species_of }
import ./posture
import ./sitter { Sitter }
import ./wake
import ./wings { Pose, pose_of }

// What the camera is showing: her hovering behind the title, her swoop, or what came of it.
pub type Shot = portrait | chase(Flight) | aftermath

const portrait_flight = Flight {
  position: Vector { x: -1.5, y: 9.3, z: -21.0 },
  speed: 9.0,
  flare: 0.35,
}

pub type Scene {
  backdrop: Backdrop,
  sitter: Sitter,
  crowd: Crowd,
  shot: Shot = :portrait,
  eye: Vector = Vector {},
  // How far she's aiming from, which dwindles to nothing once her swoop has ended.
  range: F64 = 0.0,
  clock: F64 = 0.0,
  last_flew_at: F64 = 0.0,
  // This goes to -1 or 1 as she leans over to the left or the right for a taste.
  leaning: F64 = 0.0,
}

pub fn Scene.new(morning: Morning) -> Scene? {
  Scene { backdrop: try Backdrop.new(), sitter: Sitter(), crowd: Crowd(morning.flock) }
}

pub fn Scene.advance(edit self, morning: Morning, shot: Shot, seconds: F64) {
  // The birds behind the title aren't seated as those of the morning that follows it are.
  if @shot is :portrait and shot is not :portrait { @crowd = Crowd(morning.flock) }

  @shot = shot
  @clock += seconds
  @crowd.follow(morning.flock, @clock, seconds)
  @leaning = if shot is :aftermath {
    eased(@leaning, @side_to_lean(morning), 4.0 * seconds)
  } else {
    0.0
  }

  match shot {
    :portrait => {
      @eye = eye_behind(portrait_flight) + Vector { x: -0.6, y: 0.5 }
      @range = 0.0
    }
    :chase(flight) => {
      @last_flew_at = @clock
      @crowd.pin_player(flight)
      @eye = eye_behind(flight)
      @range = flight.distance()
    }
    :aftermath => {
      share = min(2.5 * seconds, 1.0)
      @eye += (eye_afterward(morning) - @eye) * share
      @range -= @range * share
    }
  }
}

// She leans only once she has walked to her foothold.
fn Scene.side_to_lean(self, morning: Morning) -> F64 {
  taste = morning.visits.last()?.landing.taste else return 0.0
  held = morning.flock.perches[player] else return 0.0
  has_arrived = (@crowd.figures[player].position - held.position()).length() < 0.3
  if has_arrived { F64(taste.from.step - held.step) } else { 0.0 }
}

// The camera closes in to watch her eat, or stands back to take in what went wrong.
fn eye_afterward(morning: Morning) -> Vector {
  foothold = morning.flock.perches[player] else return Vector { y: 12.0, z: -38.0 }
  eye_close_to(foothold.position())
}

pub fn Scene.draw(self, pen: Pen, morning: Morning, forecast: Forecast?, opening: Foothold?) {
  (width, height) = brush.fit(pen, pen.canvas)
  camera = Camera { eye: @eye, width, height }.aiming_from(@range).clear_of_the_card(@leaning.abs())
  @backdrop.draw(pen, camera, @clock, F64(morning.swoop_number() - 1) / F64(swoops_a_morning))
  @draw_lick(pen, camera, morning)
  if forecast is some(ahead) { guide.draw(pen, camera, ahead) }
  if opening is some(foothold) { guide.draw_arrow(pen, camera, foothold) }
  match @shot {
    :portrait => draw_flier(pen, camera, player, @hovering())
    :chase(flight) => {
      pose = pose_of(flight).tipped_up()
      wake.draw_shadow(pen, camera, pose)
      wake.draw_trails(pen, camera, morning.swoop.path)
      draw_flier(pen, camera, player, pose)
    }
    :aftermath => {
      outcome = morning.visits.last()?.landing.outcome else return
      debris.draw(pen, camera, outcome, morning.swoop.flight().position, @clock - @last_flew_at)
    }
  }
}

// The perched birds' tails hang in front of the hollows, but behind the lumps, which have to be
// read. The flying birds are in front of it all.
fn Scene.draw_lick(self, pen: Pen, camera: Camera, morning: Morning) {
  lick = morning.lick
  deposits = footholds.filter(at => lick.own_clay(at) != :red and camera.can_see(at.position()))
  birds = @back_to_front().filter(bird => bird != player or @shot is :aftermath)
  perched = birds.filter(bird => @crowd.figures[bird].has_landed)
  flying = birds.filter(bird => not @crowd.figures[bird].has_landed)
  wary_ledges = List.filled_by(ledge_count, ledge => morning.is_wary(ledge))
  wary = perched.filter(bird => {
    bird != player and morning.flock.perches[bird] is some(perch) and wary_ledges[perch.ledge]
  })

  for at in deposits {
    in_meters(pen, camera, at.position(), () => {
      clay.draw_patch(pen, lick, at)
      clay.draw_hollows(pen, lick, at)
    })
  }

  for bird in perched { @draw_perched(pen, camera, bird, wary.has(bird)) }
  for at in deposits {
    in_meters(pen, camera, at.position(), () => clay.draw_lumps(pen, lick, at))
  }

  for bird in wary { @draw_alarm(pen, camera, bird) }
  for bird in flying { @draw_flying(pen, camera, bird) }
}

// As she leans over, she's in front of her neighbors.
fn Scene.back_to_front(self) -> List<Int> {
  birds = List.filled_by(flock_size, bird => Int(bird))
  birds.sorted_by(bird => (bird == player and @leaning != 0.0, -@crowd.figures[bird].position.z))
}

fn Scene.hovering(self) -> Pose {
  pose = pose_of(portrait_flight).tipped_up()
  Pose { ..pose, roll: 0.14 * (@clock * 0.9).sin(), beat: 0.15 + 0.3 * (@clock * 4.0).sin() }
}

fn Scene.draw_flying(self, pen: Pen, camera: Camera, bird: Bird) {
  figure = @crowd.figures[bird]
  if camera.can_see(figure.position) { draw_flier(pen, camera, bird, figure.pose(bird, @clock)) }
}

fn Scene.draw_perched(self, pen: Pen, camera: Camera, bird: Bird, is_wary: Bool) {
  figure = @crowd.figures[bird]
  if not camera.can_see(figure.position) { return }
  held = if bird == player {
    posture.of_player(@clock, figure.velocity.x, @leaning)
  } else {
    posture.of_neighbor(bird, @clock, figure.velocity.x, is_wary)
  }

  in_meters(pen, camera, figure.position, () => {
    if is_wary { @sitter.draw_raised_wings(pen, species_of(bird)) }
    @sitter.draw(pen, species_of(bird), held)
  })
}

fn Scene.draw_alarm(self, pen: Pen, camera: Camera, bird: Bird) {
  place = @crowd.figures[bird].position
  in_meters(pen, camera, place, () => @sitter.draw_alarm(pen, camera.scale_at(place.z)))
}

fn draw_flier(pen: Pen, camera: Camera, bird: Bird, pose: Pose) {
  scale = camera.scale_at(pose.position.z)
  quills = if bird == player { 16 } else if scale > 60.0 { 10 } else { 5 }
  stance = Stance(pose, scale, place => camera.project(place))
  flier.draw(pen, stance, pose.feathers(quills), species_of(bird))
}
