// The plant's tanks, the duty that each one has, and what its pipes and pumps can do.
import json { Json }
import unicode
import ./pumps { Limits }

// Every arrangement of the tanks is tried, and each further tank triples their number.
pub const max_tanks = 10

pub table Duty | label: Str       | job: Str {
  rougher      | "Rougher"        | "Makes the first separation"
  scavenger    | "Scavenger"      | "Reworks the rougher's waste"
  cleaner      | "Cleaner"        | "Purifies the rougher's froth"
  out          | "Out of service" | "Drained for maintenance"
}

pub type Name = Text where 1 <= it.size <= 60, "Enter a name, and keep it short."

// What a person takes a name to be. Its case and spacing don't count, nor does what can't be seen.
pub fn as_read(name: Str) -> Text {
  var seen = ""
  for character in name.chars {
    if not unicode.is_default_ignorable(character) { seen.push_char(character) }
  }

  unicode.name_key(unicode.words(seen).join(" "))
}

// In cubic metres.
pub type Volume = Int where 1 <= it <= 1000, "Enter from 1 to 1,000."

// The duties that a tank's pipes let it take.
pub data Piping { rougher: Bool = true, scavenger: Bool = true, cleaner: Bool = true }
  where rougher or scavenger or cleaner, "Choose at least one duty that it's piped for."

pub fn Piping.allows(self, duty: Duty) -> Bool {
  match duty {
    :rougher => @rougher
    :scavenger => @scavenger
    :cleaner => @cleaner
    :out => true
  }
}

pub fn Piping.is_full(self) -> Bool { @rougher and @scavenger and @cleaner }

// As in "rougher only" or "scavenger and cleaner".
pub fn Piping.describe(self) -> Text {
  names = Duty.all.filter(duty => duty != :out and @allows(duty)).map(duty => "{duty.name}")
  if names.size == 1 { "{names[0]} only" } else { names.join(" and ") }
}

pub data Tank {
  key name: Name,
  volume: Volume,
  duty: Duty,
  piping: Piping = Piping {},
  // The duty that it left to go out of service, if that's known. It may not be piped for it now.
  last_duty: Duty? = none,
}
  where piping.allows(duty), "It has to be piped for the duty that it's given.",
    last_duty is none or (duty == :out and last_duty != Duty.out)

// What this tank will remember once it has been given that duty.
fn Tank.last_duty_on(self, duty: Duty) -> Duty? {
  claim if @duty != :out and duty == :out { result == @duty }
  claim if @duty == :out and duty == :out { result == @last_duty }
  claim duty == :out or result is none

  if duty != :out { none } else if @duty == :out { @last_duty } else { @duty }
}

// The part of a tank that a person enters. Its last duty is the plant's to keep.
pub fn Tank.as_entered(self) -> Tank { Tank { ..self, last_duty: none } }

// The tank on this duty, or as it is if it isn't piped for that.
fn Tank.on(self, duty: Duty) -> Tank {
  claim (result.name, result.volume, result.piping) == (@name, @volume, @piping)
  claim result.duty == if @piping.allows(duty) { duty } else { @duty }
  claim result.last_duty == @last_duty_on(result.duty)

  if @piping.allows(duty) { Tank { ..self, duty, last_duty: @last_duty_on(duty) } } else { self }
}

// Tanks of one kind can stand in for each other.
pub data Kind { volume: Volume, piping: Piping }

pub Kind is Ordered
pub Piping is Ordered

pub fn Tank.kind(self) -> Kind { Kind { volume: @volume, piping: @piping } }

pub type Refusal = name_taken | no_room | no_such_tank

// A move was refused, since this tank isn't piped for that duty.
pub data NotPiped { tank: Tank, duty: Duty }

pub type Plant { pub readonly tanks: List<Tank>, pub readonly limits: Limits = Limits {} }
  claim @tanks.size <= max_tanks
  // A tank holds one duty and is listed once, so it can't have two.
  // allow(slow-guard): there are only a few tanks.
  claim every later in 0..@tanks.size {
    every earlier in 0..later { @tanks[earlier].name != @tanks[later].name }
  }

pub Plant is Json

// No tank of any plant is on a duty that it isn't piped for.
pub proof fn keeps_to_its_pipes(plant: Plant, tank: Tank) {
  require plant.tanks.has(tank)
  claim tank.piping.rougher or not plant.column(:rougher).has(tank)
  claim tank.piping.scavenger or not plant.column(:scavenger).has(tank)
  claim tank.piping.cleaner or not plant.column(:cleaner).has(tank)
}

pub fn Plant.new() -> Plant { Plant { tanks: [] } }

// The tanks in one of the board's columns, from the top.
pub fn Plant.column(self, duty: Duty) -> List<Tank> { @tanks.filter(tank => tank.duty == duty) }

// A tank is in its own duty's column, and nothing of that name is in any other.
pub proof fn has_one_duty(plant: Plant, tank: Tank, duty: Duty) {
  require plant.tanks.has(tank)
  claim plant.column(duty).any(other => other.name == tank.name) == (duty == tank.duty)
}

pub spec fn kinds_in_service(tanks: [Tank]) -> [Kind] {
  tanks.filter(tank => tank.duty != :out).map(tank => tank.kind())
}

pub fn Plant.has(self, name: Str) -> Bool { @tanks.any(tank => tank.name == name) }

// Whether a tank could be taken for one of this name, leaving aside the one that's called `except`.
pub fn Plant.has_one_like(self, name: Str, except: Text? = none) -> Bool {
  @tanks.any(tank => except != tank.name and as_read(tank.name) == as_read(name))
}

pub fn Plant.add(edit self, tank: Tank) {
  claim succeeds == (old @tanks.size < max_tanks and not old @has_one_like(tank.name))
  claim @tanks == if succeeds { old @tanks + [tank] } else { old @tanks }

  // Nobody could take the new tank for one that's already there.
  claim fails or every other in old @tanks { as_read(other.name) != as_read(tank.name) }

  if @has_one_like(tank.name) { fail Refusal.name_taken }
  if @tanks.size == max_tanks { fail Refusal.no_room }
  @tanks.push(tank)
}

pub fn Plant.set_limits(edit self, limits: Limits) {
  claim @limits == limits and @tanks == old @tanks

  @limits = limits
}

pub fn Plant.remove(edit self, name: Str) {
  claim @tanks == (old @tanks).filter(tank => tank.name != name)

  @tanks.retain(tank => tank.name != name)
}

// Puts `tank` in the place of the one that has this name. It's the same tank, so its last duty
// follows from the old one's duties.
pub fn Plant.replace(edit self, name: Str, tank: Tank) {
  claim succeeds
    == (old @has(name) and (tank.name == name or not old @has_one_like(tank.name, except: name)))
  claim if fails { @tanks == old @tanks }
  claim if succeeds {
    @tanks == (old @tanks).map(was => if was.name == name {
      Tank { ..tank, last_duty: was.last_duty_on(tank.duty) }
    } else {
      was
    })
  }

  // Nobody could take a renamed tank for any other.
  claim fails or tank.name == name or every other in old @tanks {
    other.name == name or as_read(other.name) != as_read(tank.name)
  }

  at = @tanks.find_where(other => other.name == name) else fail Refusal.no_such_tank
  if tank.name != name and @has_one_like(tank.name, except: name) { fail Refusal.name_taken }
  @tanks[at] = Tank { ..tank, last_duty: @tanks[at].last_duty_on(tank.duty) }
}

// A tank that isn't piped for the duty stays as it is.
pub fn Plant.assign(edit self, name: Str, duty: Duty) {
  claim @tanks == (old @tanks).map(was => if was.name == name { was.on(duty) } else { was })

  at = @tanks.find_where(tank => tank.name == name) else return
  @tanks[at] = @tanks[at].on(duty)
}

// The plant as it would be with this tank out of service.
pub fn Plant.with_out(self, name: Str) -> Plant {
  claim result.tanks == @tanks.map(was => if was.name == name {
    Tank { ..was, duty: :out, last_duty: was.last_duty_on(:out) }
  } else {
    was
  })

  claim result.limits == @limits

  var reduced = copy self
  reduced.assign(name, :out)
  reduced
}

// Puts a tank just ahead of the one called `next`, or last if there's no such tank.
fn Plant.put_before(edit self, name: Str, next: Text?) {
  claim is_permutation(@tanks, old @tanks)

  from = @tanks.find_where(tank => tank.name == name) else return
  tank = @tanks.remove(from)
  to = @tanks.find_where(other => next == other.name) else @tanks.size
  @tanks.insert(to, tank)
}

// Drops a tank in a column, just above the tank called `next`.
pub fn Plant.move(edit self, name: Str, duty: Duty, next: Text?) {
  // No tank is lost or copied, and no other tank's duty changes.
  claim is_permutation(@tanks, (old @tanks).map(was => if was.name == name {
    was.on(duty)
  } else {
    was
  }))

  // It's refused just when the tank isn't piped for the duty, and then even the order stays.
  claim fails == any tank in old @tanks { tank.name == name and not tank.piping.allows(duty) }
  claim succeeds or self == old self

  // Any tank can go out of service.
  claim succeeds or duty != :out

  if @tanks.first_where(it => it.name == name and not it.piping.allows(duty)) is some(tank) {
    fail NotPiped { tank, duty }
  }

  @assign(name, duty)
  @put_before(name, next)
}

// Puts a tank back on its last duty, at the foot of that column. One that has none stays as it is.
pub fn Plant.bring_back(edit self, name: Str) {
  // It goes below every other tank, and they all stay as they are.
  claim every i, was in old @tanks {
    if succeeds and was.name == name and was.last_duty is some(duty) {
      @tanks == (old @tanks)[..i] + (old @tanks)[i + 1..] + [Tank { ..was, duty, last_duty: none }]
    }
  }

  // It's refused just when the tank is no longer piped for its last duty.
  claim fails == any was in old @tanks {
    was.name == name and was.last_duty is some(duty) and not was.piping.allows(duty)
  }

  claim if fails or old @tanks.all(was => was.name != name or was.last_duty is none) {
    self == old self
  }

  // No tank ends up on a duty that it neither had nor last had, and no other tank's duty changes.
  claim every now in @tanks {
    any was in old @tanks {
      was.name == now.name
        and (now.duty == was.duty or (was.name == name and was.last_duty == now.duty))
    }
  }

  duty = @tanks.first_where(tank => tank.name == name)?.last_duty else return
  @move(name, duty, none)
}

// The same pumps, and the same tanks in the same order, of which the same ones are out of service.
pub spec fn is_reassignment(before: Plant, after: Plant) -> Bool {
  after.limits == before.limits
    and after.tanks.size == before.tanks.size
    and every i in 0..before.tanks.size {
      (was, now) = (before.tanks[i], after.tanks[i])
      now.name == was.name
        and now.volume == was.volume
        and now.piping == was.piping
        and (now.duty == :out) == (was.duty == :out)
    }
}

pub spec fn keeps_last_duties(before: Plant, after: Plant) -> Bool {
  after.tanks.size == before.tanks.size
    and every i in 0..before.tanks.size { after.tanks[i].last_duty == before.tanks[i].last_duty }
}

// How many tanks have another duty after a reassignment.
pub spec fn moves_between(before: Plant, after: Plant) -> Int {
  range_list(0, min(before.tanks.size, after.tanks.size))
    .count(i => before.tanks[i].duty != after.tanks[i].duty)
}

// Gives the tanks these duties, in order, where they're piped for them. This never takes a tank out
// of service or brings one back.
pub fn Plant.reassigned(self, duties: [Duty]) -> Plant {
  require duties.size == @tanks.size
  claim is_reassignment(self, result) and keeps_last_duties(self, result)
  claim every i, tank in @tanks {
    if tank.duty != :out and duties[i] != :out and tank.piping.allows(duties[i]) {
      result.tanks[i].duty == duties[i]
    }
  }

  Plant { ..self, tanks: List.filled_by(@tanks.size, i => @tanks[i].reassigned(duties[i])) }
}

fn Tank.reassigned(self, duty: Duty) -> Tank {
  if @duty == :out or duty == :out { self } else { @on(duty) }
}
