// Proves that the search finds a surface within the limits, if there's one with whole slopes.

part of search

// What limits the level at one pitch. The probes go by their numbers, and the envelope by -1.
spec data Room { pitch: Int, probes: List<Probe>, limits: Limits, levels: Span }

spec fn Room.has_probe(self, i: Int) -> Bool { 0 <= i < min(@probes.size, max_probes) }

spec fn Room.rise(self, i: Int, roll: Int) -> Int {
  if @has_probe(i) { @pitch * @probes[i].x_mm + roll * @probes[i].y_mm } else { 0 }
}

spec fn Room.lowest(self, i: Int, roll: Int) -> Int {
  if @has_probe(i) { @limits[i].low - @rise(i, roll) } else { @levels.low }
}

spec fn Room.highest(self, i: Int, roll: Int) -> Int {
  if @has_probe(i) { @limits[i].high - @rise(i, roll) } else { @levels.high }
}

// How far the lowest level that i allows is above the highest that j does.
spec fn Room.excess(self, i: Int, j: Int, roll: Int) -> Int { @lowest(i, roll) - @highest(j, roll) }

// Whether this is the largest excess at this roll, or 0 if there's none.
spec fn Room.has_gap(self, gap: Int, roll: Int) -> Bool {
  all = every i in -1..@probes.size {
    every j in -1..@probes.size { @excess(i, j, roll) <= gap }
  }

  one = any i in -1..@probes.size {
    any j in -1..@probes.size { @excess(i, j, roll) == gap }
  }

  all and (gap == 0 or (gap > 0 and one))
}

// The gap grows with each step away from a roll that has none, so bisecting can't lose that roll.
proof fn gap_grows(room: Room, roll: Int, here: Int, next: Int) {
  require room.has_gap(here, roll), room.has_gap(next, roll + 1)
  claim every other: Int {
    if room.has_gap(0, other) {
      if other <= roll { here == 0 or next > here } else { next == 0 or here > next }
    }
  } by {
    prove every i in -1..room.probes.size {
      every j in -1..room.probes.size { room.is_straight(i, j, other, roll) }
    } by {
      excess_is_straight(room, i, j, other, roll)
    }
  }
}

spec fn Room.is_straight(self, i: Int, j: Int, other: Int, roll: Int) -> Bool {
  (here, next) = (@excess(i, j, roll), @excess(i, j, roll + 1))
  @excess(i, j, other) > 0
    or if other <= roll { here <= 0 or next > here } else { next <= 0 or here > next }
}

proof fn excess_is_straight(room: Room, i: Int, j: Int, other: Int, roll: Int) {
  claim room.is_straight(i, j, other, roll)

  step = room.excess(i, j, roll + 1) - room.excess(i, j, roll)
  prove room.excess(i, j, other) == room.excess(i, j, roll) + (other - roll) * step
}
