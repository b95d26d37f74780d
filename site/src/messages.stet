// The two messages that the bar shows for a second at 1×, in place of what the needle is doing.
//
// Taking out is told at once, and the needle goes on meanwhile. Unpicking waits until that's over,
// and then has all that's left of its own second. The mender begins no darn until it has.

const seconds_shown: F32 = 1

pub table Message | words: Str {
  taking_out      | "Taking out the last darn"
  unpicking       | "Unpicking a spoiled darn"
}

// The seconds that are left of each.
pub type Messages { taking_out: F32 = 0, unpicking: F32 = 0 }

pub fn Messages.new() -> Messages { Messages {} }

pub fn Messages.post(edit self, message: Message) {
  match message {
    :taking_out => @taking_out = seconds_shown
    :unpicking => @unpicking = seconds_shown
  }
}

pub fn Messages.shown(self) -> Message? {
  if @taking_out > 0 { :taking_out } else if @unpicking > 0 { :unpicking } else { none }
}

pub fn Messages.holds_up_mender(self) -> Bool { @unpicking > 0 }

// A message's time passes only while it's the one that's shown.
pub fn Messages.count_down(edit self, message: Message, seconds: F32) {
  if @shown() != message { return }
  match message {
    :taking_out => @taking_out -= seconds
    :unpicking => @unpicking -= seconds
  }
}
