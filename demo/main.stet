// Finds what deployments do to a service's latency, in a made-up day of one reading per second. A
// deployment adds at most 4 ms, and the noise is 5 ms, so no single trace shows it.

import evoked { Averager, Reason, Response, Settings }
import random

const seconds_per_day = 86_400
const margin = 4.0

fn main() {
  var averager = Averager(Settings { before: 20, after: 50, max_swing: 60.0 })
  var rng = random.new(1), last_deploy = -seconds_per_day

  for second in 0..seconds_per_day {
    if second % 240 == 10 {
      averager.trigger("deploy", second)
      last_deploy = second
    }

    if second % 240 == 150 { averager.trigger("backup", second) }

    if rng.chance(0.0005) {
      averager.add_missing()
    } else {
      averager.add(background_latency(edit rng, second) + deploy_effect(second - last_deploy))
    }
  }

  averager.finish()
  for label in averager.labels() { print_report(averager, label) }
}

// A slow daily drift, with noise and a rare spike.
fn background_latency(edit rng: random.Rng, second: Int) -> F64 {
  spike = if rng.chance(0.0005) { 300.0 } else { 0.0 }
  120.0 + 30.0 * (F64(second) / 14_000.0).sin() + 5.0 * rng.normal() + spike
}

// Rises to 4 ms after 8 seconds, and then fades.
fn deploy_effect(seconds_since: Int) -> F64 {
  age = F64(seconds_since) / 8.0
  4.0 * age * age * (2.0 - 2.0 * age).exp()
}

fn print_report(averager: Averager, label: Str) {
  tally = averager.tally(label)
  Console.print("{label}: {tally.accepted} of {tally.triggers} accepted")
  for reason in Reason.all {
    count = tally.rejected_for(reason)
    if count > 0 { Console.print("  {count} rejected: {reason.description}") }
  }

  response = averager.response(label) else return
  peak = response.peak(margin) else {
    Console.print("  no peak stands out")
    return
  }

  error = peak.standard_error.to_fixed(1)
  Console.print("  peak of {peak.height.to_fixed(1)} ± {error} ms after {peak.delay} s")
  Console.print(match peak.recovery {
    some(seconds) => "  recovered {seconds} s later"
    none => "  not recovered by the end of the window"
  })

  print_chart(response)
}

// Draws every other point near the trigger as a bar, with # where it stands out.
fn print_chart(response: Response) {
  for point in response.points {
    if point.offset % 2 != 0 or not (-6 <= point.offset <= 34) { continue }
    mark = if point.stands_out(margin) { "#" } else { "." }
    length = (point.mean * 10.0).round().to_int_clamped(-10, 60)
    bar = mark.repeat(max(-length, 0)).pad_start(10) + "|" + mark.repeat(max(length, 0))
    Console.print("{point.offset} s".pad_start(7) + bar)
  }
}
