// How the reports are saved.

part of inbox

pub Inbox is Json { omits_defaults = true }

// Older saves don't say which answers were premature. So this marks each waiting answer to a
// request that hasn't been made, as `add` would have.
pub fn Inbox.mark_premature(edit self, requests_made: Size) {
  claim identical(@taken, old @taken) and identical(@held, old @held)
  claim @has_marked(requests_made)
  claim if (old self).has_marked(requests_made) { identical(self, old self) }

  for number, news in @held {
    if is_premature(news, requests_made) { @premature.add(number) }
  }
}
