// Someone who has a line in a greeting, with what they have written.
import ../../src/greetings { Details, OwnLine, OwnOrder }

// Every host has a line, since they can't remove it.
pub data Host { order: OwnOrder, line: OwnLine }

pub type Author = host(Host) | relative(OwnLine)

// This is none for a producer who is looking at another family's greeting.
pub fn Author.of(details: Details) -> Author? {
  line = try details.line
  if details.order is some(order) { :host(Host { order, line }) } else { :relative(line) }
}

pub fn Author.own_line(self) -> OwnLine {
  match self {
    :host(host) => host.line
    :relative(line) => line
  }
}
