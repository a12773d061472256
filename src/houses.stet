// The routes that let a coach look at houses before picking one.
import server/http { Anyone, Response }
import server/verbs { Verbs }
import ./generator { HouseNumber, Style }
import ./plan { Plan }
import ./sketch

pub fn add_routes(edit router: http.Router<Text>) {
  router.read("GET /houses/:style/:number", show_plan)
  router.read("GET /houses/:style/:number/sketch", show_sketch)
}

fn show_plan(_: Anyone, style: Style, number: HouseNumber) -> Plan {
  plan.of(generator.generate(style, number))
}

fn show_sketch(_: Anyone, style: Style, number: HouseNumber) -> Response {
  http.text(200, sketch.draw(generator.generate(style, number), sketch.Marks {}))
}
