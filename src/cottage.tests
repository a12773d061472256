// The house that most tests are set in. Upstairs, every beam slopes to the bathroom's cavity.
// Downstairs, they slope from the pantry through the kitchen and the hall to the lounge's ceiling.
import ./fault { Fault }
import ./generator
import ./house { House, PipeId, RoomId, SpotId, ValveId }

pub const cottage: House = generator.generate(:cottage, 1)

pub fn room(name: Str) -> RoomId { cottage.find_room(name) else panic("no such room") }
pub fn spot(name: Str) -> SpotId { cottage.find_spot(name) else panic("no such spot") }
pub fn pipe(name: Str) -> PipeId { cottage.find_pipe(name) else panic("no such pipe") }
pub fn valve(name: Str) -> ValveId { cottage.find_valve(name) else panic("no such valve") }

pub fn leak_in(name: Str) -> Fault { Fault { pipe: pipe(name), rate: 400 } }
