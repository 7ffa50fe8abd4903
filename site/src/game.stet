// The game that's being played, and the clock that drives it.
import ./rules/crops { Frame, longest_frame }
import ./rules/layout { Layout }
import ./rules/station { Station }

pub var station = Station(Layout.numbered(1))

task keep_time {
  var last_frame = await Window.next_frame()
  loop {
    now = await Window.next_frame()

    // A hidden tab gets no frames, so a long gap counts as a short one.
    gap = (now.floor() - last_frame.floor()).to_int_clamped(high: longest_frame)
    last_frame = now
    if Frame.of(gap) is some(frame) { advance(frame) }
  }
}

fn advance(frame: Frame) { _ = @station.advance(frame) }
