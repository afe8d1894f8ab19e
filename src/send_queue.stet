// The order in which a tool is to be sent things.
//
// Each change to the shared state copies the outbox that it edits, and a tool that has stopped
// reading may be owed a megabyte. So the messages are Frozen, and so are all but the last few
// entries. Those are frozen together, since a connection's task copies a Frozen to edit it.
import ./messages { Message, Ticket }

const max_newer = 16

pub type Entry = message(Frozen<Message>) | update(Ticket)

pub type SendQueue { older: Frozen<List<Entry>>, newer: List<Entry> = [] }

pub spec fn SendQueue.entries(self) -> [Entry] { @older.value + @newer }

pub fn SendQueue.new(take entries: List<Entry> = []) -> SendQueue {
  claim result.entries() == old entries

  SendQueue { older: Frozen.of(entries) }
}

pub fn SendQueue.is_empty(self) -> Bool { @older.is_empty() and @newer.is_empty() }

pub fn SendQueue.push(edit self, take entry: Entry) {
  claim @entries() == (old self).entries() + [old entry]

  @newer.push(entry)
  if @newer.size >= max_newer { @older = Frozen.of(@take_all()) }
}

pub fn SendQueue.take_all(edit self) -> List<Entry> {
  claim result == (old self).entries() and @entries() == []

  newer = replace(edit @newer, [])
  if @older.is_empty() { newer } else { replace(edit @older, Frozen.of([])).into_owned() + newer }
}

// Puts these in the place of a watch's update. The queue stays unfrozen until the next `push`,
// since all of a tool's watches may end together.
pub fn SendQueue.replace_update(edit self, watch: Ticket, entries: [Entry]) {
  claim any at in 0..(old self).entries().size {
    (old self).entries()[at] == :update(watch)
      and @entries() == (old self).entries()[..at] + entries + (old self).entries()[at + 1..]
  }

  var all = @take_all()
  at = all.find(:update(watch)) else panic("an unsent result has a place")
  after = all.split_off(at + 1)
  all.truncate(at)
  all.extend(entries)
  all.append(after)
  @newer = all
}
