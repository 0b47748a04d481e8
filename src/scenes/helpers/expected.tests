// Lines that scenes expect. They're written out again, so that a change to the server's is noticed.

pub const greeting = "~ Fishing for Weathervanes ~\nWhat is your name, monarch?\n"
pub const line_too_long = "That line is too long.\n"
pub const silent_too_long = "You've been silent for too long. Goodbye.\n"
pub const replaced = "You've come back on another connection. Goodbye.\n"
pub const shutting_down = "The server is shutting down. Goodbye.\n"

pub const no_table = "You aren't at a table. Type help to see how to find one.\n"
pub const no_free_seat = "No table has a free seat. Type open to make one.\n"

pub const no_seat = "No seat is held for that code.\n"
pub const type_back = "To get your seat back, type back and then that code.\n"
pub const keep_code = "Keep your code to yourself.\n"

pub const not_plain = "Say that in plain text.\n"
pub const too_much_talk = "Too much talk. Wait a moment, and say it again.\n"
pub const missing_talk = "You're too far behind to hear all that's said.\n"

pub fn cut_off(name: Str) -> Text {
  "{name} is cut off. A computer plays for them until they're back.\n"
}
