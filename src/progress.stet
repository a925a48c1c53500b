// Says how a station stands in mid-campaign: what it has missed, and what could still air.

import time { DayNumber }
import ./campaign { Order, Release, Station }
import ./expiry { days_left, usable_days }
import ./replacements { Request }
import ./rooms { room, spots_with_room }
import ./screening
import ./settlement
import ./statement { Statement }

// What an order is owed, split by whether it could still air as ordered.
pub data Outlook { missed: Int, to_come: Int }

pub data Progress {
  station_name: Text,
  logged_through: DayNumber,
  owed: Int,
  behind: Int,
  outlooks: List<Outlook>,  // There's one for each of the station's orders,
  requests: List<Request>,  // and one of these for each that has missed something.
}

pub fn Progress.missed(self) -> Int { @outlooks.sum(outlook => outlook.missed) }
pub fn Progress.to_come(self) -> Int { @outlooks.sum(outlook => outlook.to_come) }

// The station's unlogged airings have been dropped, and the statement settles the rest.
pub fn assess(
  station: Station,
  statement: Statement,
  as_of: DayNumber,
  release: Release,
) -> Progress {
  require screening.is_chronological(station.airings)
  claim result.outlooks.size == station.orders.size

  // Missed and to come add up to what's owed, and neither is negative.
  claim if settlement.settle(station, release) returns settled {
    statement != settled or every index, outlook in result.outlooks {
      outlook.missed >= 0
        and outlook.to_come >= 0
        and outlook.missed + outlook.to_come == statement.deliveries[index].owed
    }
  }

  // A station is never behind by more than it owes.
  claim result.owed == statement.deliveries.sum(delivery => delivery.owed)
  claim if result.owed >= 0 { 0 <= result.behind <= result.owed }

  logged = station.last_logged_day(as_of)
  rooms = station.orders.map(order => room(order, station, logged, release))
  most_spots = spots_with_room(station, release, rooms)
  outlooks = List.filled_by(station.orders.size, index => {
    delivery = statement.deliveries[index]
    more_spots = most_spots[index] - delivery.aired
    to_come = min(more_spots * station.orders[index].audience, delivery.owed)
    Outlook { missed: delivery.owed - to_come, to_come }
  })

  var requests = List<Request>()
  for index, order in station.orders {
    missed = outlooks[index].missed
    if missed == 0 { continue }
    requests.push(replacements.request(order, missed, as_of, station.day_starts, release))
  }

  owed = statement.audience_owed()
  behind = max(owed - station.orders.sum(order => not_yet_due(order, logged, release)), 0)
  Progress { station_name: station.name, logged_through: logged, owed, behind, outlooks, requests }
}

// The share of an order's whole audience that falls on the days that it has left.
fn not_yet_due(order: Order, logged: DayNumber, release: Release) -> Size {
  left = days_left(order, logged, release)
  if left == 0 { return 0 }

  (order.spots * order.audience).mul_div(left, usable_days(order, release), :floor)
    else panic("it's at most the order's audience")
}
