// Replies that were stored by a release which didn't yet hide a waiting batch's sample. A new reply
// never needs this, since `draw_view` in batch_views.stet leaves the sample out.
//
// A write that repeats an idempotency key gets the reply that was stored for it. Only fixing and
// taking out reply with a waiting batch, so only those two routes call this. A reply is stored for
// a day, so this module can go a day after the last such release has stopped serving.
import json
import server/http { Response }

pub fn brought_up_to_date(take response: Response) -> Response {
  if not response.is_repeat { return response }
  var shown = json.decode<json.Tree>(response.bytes() else panic("a stored response has a body"))
  if shown.at("status").as_text() != "awaiting_inspection" { return response }
  _ = shown.put_at(["draw", "sample"], :null)
  http.json_of(response.status, shown).as_repeat()
}
