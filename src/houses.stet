// The routes that let a coach look at houses before picking one.
import server/http { Anyone, Response }
import server/verbs { Verbs }
import ./builder { HouseNumber, Style }
import ./plan { Plan }
import ./sketch

pub fn add_routes(edit router: http.Router<Text>) {
  router.read("GET /houses/:style/:number", show_plan)
  router.read("GET /houses/:style/:number/sketch", show_sketch)
}

fn show_plan(_: Anyone, style: Style, number: HouseNumber) -> Plan {
  plan.of(builder.build(style, number))
}

fn show_sketch(_: Anyone, style: Style, number: HouseNumber) -> Response {
  http.text(200, sketch.draw(builder.build(style, number), sketch.Marks {}))
}
