// The replies that a scene may expect, and ways to read the ones that it gets.
import json
import ../../protocol { Handout, History, Reply }

pub const ok = `{"reply":"ok"}`
pub const nothing_due = `{"reply":"nothing_due"}`

pub fn merged(vacancy: Int) -> Text {
  json.object().put("reply", "merged").put("vacancy", vacancy).finish()
}

pub fn posted(vacancy: Int, is_repost: Bool) -> Text {
  json.object().put("reply", "posted").put("vacancy", vacancy).put("is_repost", is_repost).finish()
}

// Returns an error's code, or else the kind of reply.
pub fn outcome(reply: Str) -> Text {
  message = json.parse(reply) catch _ { return "no reply" }
  message.at("code").as_text() else message.at("reply").as_text() else panic("not a reply")
}

pub fn handout_in(reply: Str) -> Handout {
  expect outcome(reply) == "digest"
  some(:digest(handout)) = json.try_decode<Reply>(reply) else panic("not a digest")
  handout
}

pub fn ids_in(handout: Handout) -> List<Text> { handout.items.map(item => item.posting.id) }

pub fn pays_in(handout: Handout) -> List<(Text, Int?)> {
  handout.items.map(item => (item.posting.id, item.posting.pay))
}

pub fn delivered_ids(page: History) -> List<Text> {
  page.digests.flat_map(digest => digest.postings)
}
