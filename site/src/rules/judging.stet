// How a landing is judged. Nothing counts but her speed and her angle as she first touches.

must only panic explicitly

// A speed is in tenths of a meter a second, so the figure that's judged is the one that's shown.
pub type Speed = Int where 0 <= it

// An angle is in degrees. At 0 her feet face the clay squarely, and at 90 she meets it beak first.
pub type Angle = Int where 0 <= it <= 180

pub data Contact { speed: Speed, angle: Angle }
pub type Arrival = gentle | firm | crash

pub const gentle_limit = Contact { speed: 35, angle: 35 }
pub const firm_limit = Contact { speed: 70, angle: 60 }

pub fn judge(contact: Contact) -> Arrival {
  claim (result == :gentle) == (contact.speed <= 35 and contact.angle <= 35)
  claim (result == :crash) == (contact.speed > 70 or contact.angle > 60)

  if contact.is_within(gentle_limit) { return :gentle }
  if contact.is_within(firm_limit) { :firm } else { :crash }
}

fn Contact.is_within(self, limit: Contact) -> Bool {
  @speed <= limit.speed and @angle <= limit.angle
}

// Coming in slower or squarer never makes an arrival harder. It can still earn less clay, since a
// gentle bird gives way to whoever holds the foothold.
pub proof fn care_never_hardens_an_arrival(careful: Contact, careless: Contact) {
  require careful.speed <= careless.speed, careful.angle <= careless.angle
  claim Int(judge(careful)) <= Int(judge(careless))
}
