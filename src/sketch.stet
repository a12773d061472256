// Draws a house's cross-section as text, for someone who plays from a terminal.
import ./house { House, Part, RoomId, Service, SpotId }

const room_width = 13

const key = """
  >>> <<<  a beam, and the way that water runs along it
  vvv      a beam's low point, where water drips on the ceiling
  |v|      a beam's low point, where water goes down the cavity behind that room's wall
  c h x    cold, hot and heating pipes      r d  the roof and the downpipe
  ~        a stain                          #    a hole
  """

const booking_key = "?        a hole that's booked, and not cut yet\n"

table letter(service: Service) -> Str {
  :cold     => "c"
  :hot      => "h"
  :heating  => "x"
  :roof     => "r"
  :downpipe => "d"
}

// `bookings` is none unless the game has a builder.
pub data Marks {
  stains: List<SpotId> = [],
  holes: List<SpotId> = [],
  bookings: List<SpotId>? = none,
}

pub fn draw(house: House, marks: Marks) -> Text {
  var text = ""
  rooms = List.filled_by(house.rooms.size, id => id)
  for storey in rooms.chunks_by(id => house.rooms[id].storey) {
    cells = storey.map(id => draw_room(house, id, marks))
    for row in 0..cells[0].size { text.add("|{cells.map(cell => cell[row]).join("")}\n") }
  }

  "{text}\n{key}\n{if marks.bookings is none { "" } else { booking_key }}"
}

// Returns a room's lines, from its beam down to its floor, with its wall and cavity on the right.
fn draw_room(house: House, room: RoomId, marks: Marks) -> List<Text> {
  (beam, cavity) = (house.spot_in(room, :beam), house.spot_in(room, :cavity))
  ceiling = house.spot_in(room, :ceiling)
  outlet = house.spots[beam].runs_to else panic("a beam always leads somewhere")
  slope = if outlet == ceiling {
    "vvv"
  } else if house.spots[outlet].room < room {
    "<<<"
  } else {
    ">>>"
  }

  beam_pipes = house.pipes.filter(pipe => pipe.spot == beam).map(pipe => letter(pipe.service))
  beam_hole = cover(marks, beam, "=")
  beam_line = "={beam_hole}={slope}={beam_pipes.join("")}".pad_end(room_width, '=')
  var lines: List<Text> = [beam_line + if outlet == cavity { "|v|" } else { "===" }]

  insides: List<Text> = [
    surface(marks, ceiling, "-").repeat(room_width),
    " {house.rooms[room].name}".pad_end(room_width),
    " ".repeat(room_width),
    surface(marks, house.spot_in(room, :floor), "_").repeat(room_width),
  ]

  wall = surface(marks, house.spot_in(room, :wall), "|")
  cavity_pipes = house.pipes.filter(pipe => pipe.spot == cavity).map(pipe => letter(pipe.service))
  for row, inside in insides {
    face = if row == 2 { cover(marks, cavity, wall) } else { wall }
    lines.push("{inside}{face}{cavity_pipes.get(row) else " "}|")
  }

  lines
}

fn surface(marks: Marks, spot: SpotId, clean: Str) -> Str {
  if marks.stains.has(spot) { "~" } else { clean }
}

// What's drawn where the hole to a hidden spot goes.
fn cover(marks: Marks, spot: SpotId, intact: Str) -> Str {
  if marks.holes.has(spot) { return "#" }
  if marks.bookings is some(booked) and booked.has(spot) { "?" } else { intact }
}
