// What a fetch says about the rhythm, while the file is arriving.
import ./rhythm { Rhythm }
import ./transfer { Progress }

pub type News { announced: Rhythm? = none }

pub fn News.new() -> News { News {} }

// Returns the line to print after a round, unless there's nothing new to say.
pub fn News.line_for(edit self, progress: Progress) -> LogLine? {
  if not is_news(@announced, progress.rhythm) { return none }

  @announced = progress.rhythm
  seconds = (progress.clock * 1us).float_seconds()
  "at {seconds.to_fixed(1)}s: {progress.finding()}"
}

// The estimate moves a little in every round, so a new period is only news if it differs by 2%.
fn is_news(announced: Rhythm?, latest: Rhythm?) -> Bool {
  match (announced, latest) {
    (some(before), some(now)) => (now.period - before.period).abs() * 50 >= before.period
    (none, none) => false
    else => true
  }
}
