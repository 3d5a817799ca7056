import time

// Drops the time from each line that has one, so that a test needn't spell it out.
pub fn without_times(text: Str) -> Text {
  text.lines().map(line => line.split(' ').filter(word => not is_time(word)).join(" ")).join("\n")
}

fn is_time(word: Str) -> Bool { time.parse(word) is not none }
