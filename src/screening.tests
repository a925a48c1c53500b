import ./samples { airing }

fn faults(airings: [Airing], spacing: Size = 900) -> List<Fault?> {
  station = Station { ..samples.station([], airings), spacing }
  List.filled_by(airings.size, index => find_fault(station, index, samples.release()))
}

fn teaser(day: Int, text: Str) -> Airing { Airing { ..airing(day, text), trailer: "teaser" } }

test "a trailer is valid until its last broadcast day ends" {
  expect faults([teaser(10, "05:59:59")]) == [none]
  expect faults([teaser(10, "06:00")]) == [:expired]
}

test "a trailer that isn't ours is a fault" {
  expect faults([Airing { ..airing(8, "20:00"), trailer: "other film" }]) == [:unknown_trailer]
}

test "the later of two close airings is at fault, even across midnight or the day's start" {
  expect faults([airing(8, "20:00"), airing(8, "20:15")]) == [none, none]
  expect faults([airing(8, "20:00"), airing(8, "20:14:59")]) == [none, :too_close]
  expect faults([airing(8, "23:55"), airing(9, "00:05")]) == [none, :too_close]
  expect faults([airing(9, "05:55"), airing(9, "06:05")]) == [none, :too_close]
}

test "an airing that earns nothing still counts for spacing" {
  expect faults([teaser(11, "20:00"), airing(11, "20:10"), airing(11, "20:20")])
    == [:expired, :too_close, :too_close]
}

test "a spot that's logged twice is a fault even with no minimum spacing" {
  expect faults([airing(8, "20:00"), airing(8, "20:00")], spacing: 0) == [none, :too_close]
}
