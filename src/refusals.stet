// What a player is told when a game refuses a move or a verdict.
import error
import ./diary { hours_of_notice }
import ./game { max_cancellations, max_readings, max_shuttings, Refusal }

pub fn explain(refusal: Refusal) -> error.Error {
  match refusal {
    :game_over => error.conflict("The game is over.", code: "game_over")
    :week_over => error.conflict("The week is over. Name the source.", code: "week_over")
    :must_book => error.conflict(
      "In this game only the builder cuts holes, so book this one.",
      code: "must_book",
    )
    :no_builder => error.conflict(
      "This game has no builder, since its team cuts holes at once.",
      code: "no_builder",
    )
    :too_many_readings => error.conflict(
      "This game has reached its limit of {max_readings} readings.",
      code: "notebook_full",
    )
    :too_many_shuttings => error.conflict(
      "This game has reached its limit of {max_shuttings} shuttings of a valve.",
      code: "notebook_full",
    )
    :on_site(:not_hidden) =>
      error.bad_request("Only a beam or a cavity needs a hole.", code: "not_hidden")
    :on_site(:already_cut) => error.conflict("That hole is already cut.", code: "already_cut")
    :on_site(:already_shut) => error.conflict("That valve is already shut.", code: "already_shut")
    :on_site(:already_open) => error.conflict("That valve is already open.", code: "already_open")
    :already_booked => error.conflict("That hole is already booked.", code: "already_booked")
    :no_call_left => error.conflict(
      "The builder has no free call left that's at least {hours_of_notice} hours away.",
      code: "no_call_left",
    )
    :not_booked => error.new(404, "No booking for that spot is waiting.", code: "not_booked")
    :too_many_cancellations => error.conflict(
      "This game has reached its limit of {max_cancellations} cancellations.",
      code: "notebook_full",
    )
  }
}
