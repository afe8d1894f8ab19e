// What tools, controllers and the relay say to each other. wire.stet has the bytes.
import ./span { Span }

// Identifies one connection, and is never used again.
pub type SessionId = distinct Int

// ## With a tool

// Where a reply goes. The tool chooses the tag.
pub data Ticket { tool: SessionId, tag: u32 }

pub table Failure | code: u8 {
  offline         | 1
  forbidden       | 3
  busy            | 5
}

pub type Outcome = cells(List<u16>) | failed(Failure)
pub data Reply { ticket: Ticket, outcome: Outcome }

// ## With a controller

// One request to a controller.
pub type Trip = fetch(Span)
pub type Answer = fetched(List<u16>)
