// Serves the connection of a controller that has signed in.
import shared_state
import server/listener
import ./frames
import ./hub { Shared }
import ./layout { Layout }
import ./messages { SessionId }
import ./wire { Goodbye }

// However the connection ends, even in a panic, its Attachment is dropped and detaches it.
unique type Attachment { name: Text, session: SessionId } cleanup detach(name, session)

fn attach(name: Str, layout: Layout) -> Attachment {
  session = shared_state.change(Shared, (state, tx) => state.attach(edit tx, name, layout))
  Attachment { name, session }
}

fn detach(name: Str, session: SessionId) {
  shared_state.change(Shared, (state, tx) => state.detach(edit tx, name, session))
}

pub fn serve(edit connection: listener.Connection, name: Str) {
  layout = wire.parse_layout(frames.read(edit connection)) else fail Goodbye.bad_layout
  attachment = attach(name, layout)
  connection.send(wire.welcome())
  loop {
    connection.mark_idle()
    event = connection.wait_for_input_or(
      hub.wakeup(attachment.session),
      forever,
      () => shared_state.read(Shared, state => not state.is_attached(name, attachment.session)),
    )
    match event {
      :input => fail Goodbye.bad_frame  // A controller speaks only when it's asked.
      :condition_met => fail Goodbye.replaced
      :timed_out => {}
    }
  }
}
