// Charts to start from.
pub const subscriber_line: Str = embed "subscriber-line.txt"
const sip_caller: Str = embed "sip-caller.txt"
const support_queue: Str = embed "support-queue.txt"
const starter: Str = embed "starter.txt"

pub table Example | title: Str        | source: Str {
  subscriber      | "Subscriber line" | subscriber_line
  sip             | "SIP caller"      | sip_caller
  queue           | "Support queue"   | support_queue
  small           | "A small start"   | starter
}
