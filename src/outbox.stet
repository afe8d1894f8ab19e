// What one tool has yet to be sent, in order, and what its watches have told it so far.
//
// A watch has at most one place in the queue, where its newest result is sent. So a result never
// comes later than a reply that was queued after it, and a busy watch can't keep another waiting.
//
// A newer result replaces an unsent one, but doesn't hide the loss of the controller. That can be
// followed by another result before the tool's task has had any chance to send it.
import ./messages { Message, Ticket, WatchResult }
import ./send_queue { Entry, SendQueue }

// Updates stay here until they can be sent, where newer ones replace them. So only about this many
// cells of them are taken at once.
const cells_per_batch = 32_768

// One watch's results.
data Feed {
  controller: Text,
  sent: WatchResult? = none,
  unsent: WatchResult? = none,
  was_offline: Bool = false,  // Whether any result since the one that was sent has been failure 1.
}

// The updates to send, leaving out any that would repeat what the tool was last told.
fn Feed.news(self) -> List<WatchResult> {
  var news = List<WatchResult>()
  if @was_offline and @sent != :failed(:offline) { news.push(:failed(:offline)) }
  if @unsent is some(newest) and newest != (news.last() else @sent) { news.push(newest) }
  news
}

pub type Outbox { queue: SendQueue = SendQueue(), feeds: Map<Ticket, Feed> = Map() }
  // An unsent result has just one place, so it's never forgotten and results never pile up.
  claim every watch: Ticket {
    @queue.entries().count(entry => entry == :update(watch))
      == if @feeds.get(watch) is some(feed) and feed.unsent is not none { 1 } else { 0 }
  }

  claim every watch, _ in @feeds { watch.is_watch }

pub fn Outbox.new() -> Outbox { Outbox {} }

pub fn Outbox.is_empty(self) -> Bool { @queue.is_empty() }

spec fn request_replies_in(entries: [Entry]) -> [Message] {
  entries.filter_map(entry => if entry is :message(message) and not message.ticket.is_watch {
    message.value
  } else {
    none
  })
}

// The replies to reads, writes and requests for statistics.
pub spec fn Outbox.request_replies(self) -> [Message] { request_replies_in(@queue.entries()) }

pub fn Outbox.add_reply(edit self, take reply: Message) { @queue.push(:message(Frozen.of(reply))) }

// Whether `batch` has this watch's update, if there's a change in what it was last sent.
spec fn is_sent_in(
  batch: [Message],
  watch: Ticket,
  before: Map<Ticket, Feed>,
  after: Map<Ticket, Feed>,
) -> Bool {
  if before.get(watch) is some(was) and after.get(watch) is some(now) and now.sent != was.sent {
    any message in batch {
      message.ticket == watch
        and message.content is :update(watch_result)
        and now.sent == watch_result
    }
  } else {
    true
  }
}

// Returns the next things to send.
pub fn Outbox.take_batch(edit self) -> List<Message> {
  claim (old self).request_replies()
    == result.filter(message => not message.ticket.is_watch) + @request_replies()
  claim every watch: Ticket { @newest(watch) == (old self).newest(watch) }

  // A result counts as sent only if it was.
  claim every watch: Ticket { is_sent_in(result, watch, old @feeds, @feeds) }

  var batch = List<Message>(), cell_count = 0, left = List<Entry>()
  entries = @queue.take_all()
  spec all = entries
  for at, entry in take entries {
    invariant every watch: Ticket {
      left.count(each => each == :update(watch)) + all[at..].count(each => each == :update(watch))
        == if @feeds.get(watch) is some(feed) and feed.unsent is not none { 1 } else { 0 }
    }

    invariant cell_count >= cells_per_batch or left.is_empty()
    invariant request_replies_in(all[..at])
      == batch.filter(message => not message.ticket.is_watch) + request_replies_in(left)
    invariant every watch: Ticket { newest_in(@feeds, watch) == newest_in(old @feeds, watch) }
    invariant every watch: Ticket { is_sent_in(batch, watch, old @feeds, @feeds) }

    if cell_count >= cells_per_batch {
      left.push(entry)
      continue
    }

    match take entry {
      :message(message) => batch.push(message.into_owned())
      :update(watch) => {
        edit feed = @feeds[watch]
        for watch_result in feed.news() {
          if watch_result is :values(values) { cell_count += values.size }
          batch.push(Message { ticket: watch, content: :update(watch_result) })
        }

        feed.sent = feed.unsent.take()
        feed.was_offline = false
      }
    }
  }

  @queue = SendQueue(left)
  batch
}

// ## Watches

pub fn Outbox.watch_count(self) -> Size { @feeds.size }

pub fn Outbox.watches(self) -> List<Ticket> { @feeds.keys() }

// Returns none if there's no such watch.
pub fn Outbox.controller_of(self, watch: Ticket) -> Str? { (try @feeds.get(watch)).controller[..] }

// A watch's latest result, whether or not that has been sent.
pub fn Outbox.newest(self, watch: Ticket) -> WatchResult? { newest_in(@feeds, watch) }

fn newest_in(feeds: Map<Ticket, Feed>, watch: Ticket) -> WatchResult? {
  feed = try feeds.get(watch)
  feed.unsent else feed.sent
}

pub fn Outbox.is_refused(self, watch: Ticket) -> Bool { @newest(watch) is some(:refused(_)) }

pub fn Outbox.add_watch(edit self, watch: Ticket, controller: Str) {
  require watch.is_watch and not @feeds.has(watch)

  @feeds[watch] = Feed { controller }
}

pub fn Outbox.post(edit self, watch: Ticket, take watch_result: WatchResult) {
  require @feeds.has(watch)
  claim @newest(watch) == old watch_result and @request_replies() == (old self).request_replies()
  claim every other: Ticket { other == watch or @newest(other) == (old self).newest(other) }

  // Nothing moves, so what's queued afterward can't get ahead of it.
  claim @queue.entries().has(:update(watch))
    and @queue.entries()[..(old @queue).entries().size] == (old @queue).entries()

  edit feed = @feeds[watch]
  if feed.unsent is none { @queue.push(:update(watch)) }
  if watch_result == :failed(:offline) { feed.was_offline = true }
  feed.unsent = watch_result
}

pub fn Outbox.remove_watch(edit self, watch: Ticket, keeps_unsent: Bool) {
  claim not @feeds.has(watch) and @request_replies() == (old self).request_replies()

  feed = @feeds.swap_remove(watch) else return
  if feed.unsent is none { return }
  last: List<WatchResult> = if keeps_unsent { feed.news() } else { [] }
  updates = last.map(watch_result => Message { ticket: watch, content: :update(watch_result) })
  @queue.replace_update(watch, updates.map(update => Entry.message(Frozen.of(update))))
}
