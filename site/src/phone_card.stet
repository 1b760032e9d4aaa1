// A phone has room under the ring for the chart or the moves, but not for both.

pub var shows_chart = false

pub fn show_chart(is_shown: Bool) { @shows_chart = is_shown }
