// Why a survey's trials are arrangements of its tanks.
part of survey

spec fn is_way(way: Arrangement, volume: Volume, count: Int) -> Bool {
  way.rougher.size + way.scavenger.size + way.cleaner.size == count
    and are_all(way.rougher, volume)
    and are_all(way.scavenger, volume)
    and are_all(way.cleaner, volume)
}

spec fn are_all(volumes: [Volume], volume: Volume) -> Bool {
  every it in volumes { it == volume }
}

spec fn Sharing.is_of(self, volumes: [Volume]) -> Bool {
  @ways.size >= 1 and every way in @ways { is_way(way, @volume, volumes.count_of(@volume)) }
}

spec fn are_in_order(sharings: [Sharing]) -> Bool {
  every later in 0..sharings.size {
    every earlier in 0..later { sharings[earlier].volume < sharings[later].volume }
  }
}

// Each size of tank has one sharing.
spec fn are_sharings_of(sharings: [Sharing], volumes: [Volume]) -> Bool {
  are_in_order(sharings)
    and (every sharing in sharings { sharing.is_of(volumes) })
    and every volume in volumes { sharings.any(sharing => sharing.volume == volume) }
}
