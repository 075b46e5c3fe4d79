// Every time in the log is a whole number of seconds after 7:00 PM.
pub const minute = 60
pub const hour = 3600

pub const seven_pm = 0
pub const eight_pm = hour
pub const nine_pm = 2 * hour

// The channel joins its network at 10:00 PM, however late the evening is running.
pub const closing_time = 3 * hour

// A span of time includes its start and not its end.
pub data Span { start: Int, end: Int }

pub fn Span.has(self, time: Int) -> Bool { @start <= time < @end }

pub fn Span.label(self) -> Text { "{short_time(@start)}–{short_time(@end)}" }

pub fn short_time(time: Int) -> Text {
  "{(6 + time / hour) % 12 + 1}:{(time % hour / minute).zero_pad(2)}"
}

pub fn exact_time(time: Int) -> Text { "{short_time(time)}:{(time % minute).zero_pad(2)}" }

pub fn minutes_and_seconds(length: Int) -> Text {
  "{length / minute}:{(length % minute).zero_pad(2)}"
}

expect exact_time(seven_pm) == "7:00:00"
expect exact_time(nine_pm - 1) == "8:59:59"
expect short_time(5 * hour) == "12:00" and short_time(6 * hour) == "1:00"
expect Span { start: eight_pm, end: closing_time }.label() == "8:00–10:00"
expect minutes_and_seconds(125) == "2:05"
