// What one tool has yet to be sent, in order, and what its watches have told it so far.
//
// A watch has at most one place in the queue, where its newest result is sent. So a result never
// comes later than a reply that was queued after it, and a busy watch can't keep another waiting.
import ./messages { Finding, Reply, Ticket }

// Updates stay here until they can be sent, where newer ones replace them. So only about this many
// cells of them are taken at once.
const cells_per_batch = 32_768

type Entry = reply(Reply) | update(Ticket)

// One watch's results. It has a place in the queue just if one is unsent.
data Feed { controller: Text, sent: Finding? = none, unsent: Finding? = none }

// The update to send, unless the result has gone back to what the tool was last told.
fn Feed.news(self) -> Finding? {
  if @unsent == @sent { none } else { @unsent }
}

pub type Outbox { queue: List<Entry> = [], feeds: Map<Ticket, Feed> = Map() }

pub fn Outbox.new() -> Outbox { Outbox {} }

pub fn Outbox.is_empty(self) -> Bool { @queue.is_empty() }

pub spec fn Outbox.replies(self) -> [Reply] {
  @queue.filter_map(entry => if entry is :reply(reply) { reply } else { none })
}

pub fn Outbox.add_reply(edit self, take reply: Reply) { @queue.push(:reply(reply)) }

// Returns the next things to send.
pub fn Outbox.take_batch(edit self) -> List<Reply> {
  var batch = List<Reply>(), cell_count = 0
  for entry in take replace(edit @queue, []) {
    if cell_count >= cells_per_batch {
      @queue.push(entry)
      continue
    }

    match take entry {
      :reply(reply) => batch.push(reply)
      :update(watch) => {
        edit feed = @feeds[watch]
        if feed.news() is some(finding) {
          if finding is :values(values) { cell_count += values.size }
          batch.push(Reply { ticket: watch, outcome: :update(finding) })
        }

        feed.sent = feed.unsent.take()
      }
    }
  }

  batch
}

// ## Watches

pub fn Outbox.watch_count(self) -> Size { @feeds.size }

pub fn Outbox.watches(self) -> List<Ticket> { @feeds.keys() }

// Returns none if there's no such watch.
pub fn Outbox.controller_of(self, watch: Ticket) -> Str? { (try @feeds.get(watch)).controller[..] }

// A watch's latest result, whether or not that has been sent.
pub fn Outbox.newest(self, watch: Ticket) -> Finding? {
  feed = try @feeds.get(watch)
  feed.unsent else feed.sent
}

pub fn Outbox.is_refused(self, watch: Ticket) -> Bool { @newest(watch) is some(:refused(_)) }

pub fn Outbox.add_watch(edit self, watch: Ticket, controller: Str) {
  require not @feeds.has(watch)

  @feeds[watch] = Feed { controller }
}

pub fn Outbox.post(edit self, watch: Ticket, take finding: Finding) {
  require @feeds.has(watch)

  edit feed = @feeds[watch]
  if feed.unsent is none { @queue.push(:update(watch)) }
  feed.unsent = finding
}

// A result that's unsent keeps its place.
pub fn Outbox.remove_watch(edit self, watch: Ticket) {
  feed = @feeds.swap_remove(watch) else return
  if feed.unsent is none { return }
  at = @queue.find(:update(watch)) else panic("an unsent result has a place")
  if feed.news() is some(finding) {
    @queue[at] = :reply(Reply { ticket: watch, outcome: :update(finding) })
  } else {
    _ = @queue.remove(at)
  }
}
