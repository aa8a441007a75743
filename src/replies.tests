// Turns the server's replies into short texts, for tests to compare.
import json
import server/scenarios { Reply }

// Returns a refusal's code. Any other reply has to have the status `success`, and is described by
// the request's status and start date, as far as it has them, or else as "ok".
pub fn outcome(reply: Reply, success: Int = 200) -> Text {
  if reply.status() == 409 { return reply.text_at("code") }
  expect reply.status() == success

  body = json.parse(reply.body)
  shown = ["status", "starts_on"].filter_map(field => body.at(field).as_text())
  if shown.is_empty() { "ok" } else { shown.join(" ") }
}

// Describes each move in a plan or an opening.
pub fn moves_in(reply: Reply) -> List<Text> {
  body = json.parse(reply.body)
  var moves = List<Text>()
  for move in body.at("moves").items() {
    (from, to) = (place(move.at("from")), place(move.at("to")))
    mark = if move.at("is_agreed").bool() { ", as agreed" } else { "" }
    moves.push("{move.at("date").text()} {child_in(move)}: {from} to {to}{mark}")
  }

  moves
}

// Describes a plan's waits, then its threatened moves, and then its threatened promises.
pub fn troubles_in(reply: Reply) -> List<Text> {
  plan = json.parse(reply.body)
  var troubles = List<Text>()
  for wait in plan.at("children_without_room").items() {
    (from, through) = (wait.at("from").text(), wait.at("through").text())
    troubles.push("{child_in(wait)} waits from {from} through {through}")
  }

  for move in plan.at("threatened_moves").items() {
    troubles.push("{child_in(move)} can't move to {place(move.at("to"))} on {move.at("on").text()}")
  }

  for threat in plan.at("threatened_promises").items() {
    start = threat.at("could_start_on").opt_text() else "no day"
    troubles.push("{child_in(threat)} could start on {start}")
  }

  troubles
}

fn child_in(entry: json.Node) -> Text { entry.at("child").at("name").text() }
fn place(room: json.Node) -> Text { room.at("name").opt_text() else "home" }
