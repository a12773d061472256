import ./cottage { cottage }
import ./fault { Fault, LeakRate }
import ./game { Entry, Game, Refusal, Status }
import ./report
import ./site { Action }

const start = Moment.epoch()

// A booked game done the slow way. It's an at_once game, and a builder who looks at a calendar as
// every hour begins.
type Model {
  at_once: Game,
  hour: Hour = 0,
  calendar: Map<Int, Booking> = Map(),
  notebook: List<Entry> = [],
}

fn Model.now(self) -> Moment { start + 1h * @hour }

fn Model.pass_hour(edit self) {
  if @hour == 168 { return }
  @hour += 1
  if @calendar.swap_remove(@hour) is some(booking) {
    @notebook.push(@at_once.play(booking.player, :cut(booking.spot), @now()))
  }
}

fn Model.waiting(self) -> List<Booking> {
  [24, 48, 72, 96, 120, 144].filter_map(hour => @calendar.get(hour))
}

fn Model.book(edit self, player: Str, spot: SpotId) -> Hour {
  if cottage.spots[spot].part is not :beam | :cavity { fail Refusal.on_site(:not_hidden) }
  if @notebook.any(entry => entry.move.action == :cut(spot)) { fail Refusal.on_site(:already_cut) }
  if @waiting().any(booking => booking.spot == spot) { fail Refusal.already_booked }
  for due_hour in @hour + 6..=144 {
    if due_hour % 24 == 0 and not @calendar.has(due_hour) {
      @calendar[due_hour] = Booking { spot, player, due_hour }
      return due_hour
    }
  }

  fail Refusal.no_call_left
}

fn Model.cancel(edit self, spot: SpotId?) {
  due_hour =
    @waiting().first_where(booking => booking.spot == spot)?.due_hour else fail Refusal.not_booked
  cancelled = @notebook.count(entry => entry.move.action is :cancel(_))
  if cancelled == 100 { fail Refusal.too_many_cancellations }
  _ = @calendar.swap_remove(due_hour)
}

fn Model.play(edit self, player: Str, action: Action) {
  if @hour == 168 { fail Refusal.week_over }
  var entry = Entry { move: Move { hour: @hour, player, action }, readings: [] }
  match action {
    :cut(_) => fail Refusal.must_book
    :book(spot) => entry.move.due_hour = @book(player, spot)
    :cancel(spot) => @cancel(spot)
    :take_readings(_) | :shut(_) | :reopen(_) => entry = @at_once.play(player, action, @now())
  }

  @notebook.push(entry)
}

fn refusal_of(attempt: fn() fails Refusal) -> Refusal? {
  attempt() catch refusal { return refusal }
  none
}

type Step = book(u8) | cancel(u8) | cut(u8) | read_room(u8) | shut(u8) | reopen(u8) | wait(u8)

// These often end on a call, or on either side of the last hour at which it can be booked.
const waits = [1, 5, 6, 18, 19, 24, 50]

test "a booked game is an at_once game whose holes are cut as the builder's hours begin" (
  leak: u8,
  rate: LeakRate,
  steps: List<Step>,
  is_answered: Bool,
) {
  fault = Fault { pipe: leak % cottage.pipes.size, rate }
  var game = Game(cottage, fault, start, :booked)
  var model = Model { at_once: Game(cottage, fault, start) }
  for at, step in steps {
    // The steps keep to two rooms and their ten spots, so that they often meet.
    action: Action = match step {
      :book(n) => :book(n % 10)
      :cancel(n) => :cancel(model.waiting().get(n % 3)?.spot else (n % 10))
      :cut(n) => :cut(n % 10)
      :read_room(n) => :take_readings(n % 2)
      :shut(n) => :shut(n % cottage.valves.size)
      :reopen(n) => :reopen(n % cottage.valves.size)
      :wait(n) => {
        for _ in 0..waits[n % waits.size] { model.pass_hour() }
        expect game.notebook(model.now()) == model.notebook
        continue
      }
    }

    (player, now) = ("player {at}", model.now())
    refusal = refusal_of(() => model.play(player, action))
    expect refusal == refusal_of(() => {
      entry = game.play(player, action, now)
      expect entry == model.notebook.last()
    })

    expect game.status(now) == Status { ..model.at_once.status(now), bookings: model.waiting() }
  }

  named = if is_answered { fault.pipe } else { none }
  game.finish(named, model.now())
  model.at_once.finish(named, model.now())
  later = start + 500h
  expect game.notebook(later) == model.notebook
    and game.status(later) == model.at_once.status(later)
  expect report.on(game) == report.on(model.at_once)
}

test "a freed call goes to the next booking, and the six calls are cut in order" {
  var game = Game(cottage, Fault { pipe: 0, rate: 400 }, start, :booked)
  beams = List.filled_by(8, room => cottage.spot_in(room, :beam))
  for beam in beams[..6] { _ = game.play("bo", :book(beam), start) }
  _ = game.play("cy", :cancel(beams[1]), start)
  expect game.play("cy", :book(beams[6]), start).move.due_hour == 48
  expect game.play("cy", :book(beams[7]), start) fails :no_call_left

  in_order = [0, 6, 2, 3, 4, 5].map(room => beams[room])
  expect game.status(start).bookings.map(booking => booking.spot) == in_order
  expect game.status(start + 500h).holes == in_order
}
