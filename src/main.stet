// The watchtrace command. Only this module reads the arguments, uses files and prints.
import cli
import io
import system
import ./clocks { Time }
import ./compare
import ./demo
import ./folding
import ./framing { is_whole }
import ./labels { Labels }
import ./listing
import ./periods
import ./reader { Reader }
import ./report
import ./survey { Survey }
import ./timeline { Timeline }
import ./trace { Damage }
import ./typed_time { TypedTime }
import ./units { seconds }
import ./watch_state { WatchState }
import ./window { Window }

// Reads a smartwatch's power trace.
type Command =
  | report(trace: cli.File, Edges)  // rank the features by charge, and list requests never released
  | periods(trace: cli.File, Edges, Periods)  // list each period's charge and its largest cause
  // list who is responsible for each stretch of time
  | stretches(trace: cli.File, Edges, Stretches)
  | events(trace: cli.File, Edges)   // list the events, with their times in seconds
  | compare(trace: cli.File)         // check this reader's events against the old C reader's
  | demo(new_trace: cli.File, Demo)  // record a made-up watch with the old C writer

data Edges {
  from: TypedTime?,  // start at this time, such as 90 (seconds), 22m, 1.5h or 2d (0 by default)
  to: TypedTime?,    // stop just before this time
}
  where if to is some(end) { end.micros > (from?.micros else 0) },
    "--to has to be after the window's start"

fn Edges.is_given(self) -> Bool { @from is not none or @to is not none }
fn Edges.window(self) -> Window { Window { from: @from?.micros else 0, to: @to?.micros } }

data Periods {
  // the seconds in a period, or a time such as 15m
  length: TypedTime = TypedTime { micros: 1h.micros() },
} where length.micros > 0, "--every can't be 0"

data Stretches {
  minimum: TypedTime?,  // fold stretches shorter than this time, such as 0.01, into the line before
}

data Demo {
  hours: demo.Hours = 24,  // how long to record
}

Command is cli.Cli
Edges is cli.Cli { from as "--from T", to as "--to T" }
Periods is cli.Cli { length as "--every T" }
Stretches is cli.Cli { minimum as "--min T" }
Demo is cli.Cli { hours as "--hours N" }

type Failure =
  | damaged(Damage)
  | starts_past_end(length: Time, damage: Damage?)
  | file_failed(Text)
  | output_lost(Text)
  | readers_differ

// Reads all of a trace, but only the start of any other file, which might be huge or endless.
fn read_if_trace(path: Path) -> List<u8> {
  claim if succeeds and result.starts_with(reader.magic) {
    (any io.File.read_all(_, _) returned bytes { bytes == result })
      or (any io.Reader.read_all(_, _) returned bytes { bytes == result })
  }

  file = io.open(path)
  var input = file.reader()
  _ = input.fill(reader.magic.size)
  if not input.buffered().starts_with(reader.magic) { return copy input.buffered() }

  // A file is read from its start again if it changes meanwhile, which a pipe can't be.
  if file.stat().kind is :file { file.read_all() } else { input.read_all() }
}

fn read_trace(file: cli.File) -> List<u8> {
  read_if_trace(file.path()) catch e { fail Failure.file_failed("{e}") }
}

fn with_output(fill: fn(fn([u8]) fails io.Error) fails io.Error) {
  io.with_stdout(fill) catch e { fail Failure.output_lost("{e}") }
}

fn print(text: Str) { with_output(add => add(text)) }

fn print_help(lines: [LogLine]) {
  with_output(add => for line in lines { add("{line}\n") })
}

// Reads ahead in a copy of the timeline, so that nothing has been printed if the start is refused.
fn check_start(take ahead: Timeline, start: Time) {
  var length: Time = 0
  while length < start {
    event = ahead.next() else fail Failure.starts_past_end(length, ahead.damage)
    length = event.until
  }
}

// The part of a trace that a command shows, and the names that it prints.
data View { window: Window, is_window_given: Bool, labels: Labels }

// Lets `show` print what can be read of the window, and then fails if any of the trace is damaged.
fn show_trace(file: cli.File, edges: Edges, show: fn(edit Timeline, View) fails Failure) {
  bytes = read_trace(file)
  var timeline = Timeline.open(bytes) catch damage { fail Failure.damaged(damage) }
  window = edges.window()
  check_start(timeline, window.from)
  view = View { window, is_window_given: edges.is_given(), labels: Labels(timeline.header()) }
  show(edit timeline, view)
  if timeline.damage is some(damage) { fail Failure.damaged(damage) }
}

fn print_report(edit timeline: Timeline, view: View) {
  // The survey gets every event, once and in order.
  claim before Survey.apply(_, event) { last Timeline.next returned next and next == event }
  claim before Survey.apply(_, _) { Timeline.next.calls.size == Survey.apply.calls.size + 1 }
  claim before report.report(_, _, _, _) {
    last Timeline.next returned none and Timeline.next.calls.size == Survey.apply.calls.size + 1
  }

  var survey = Survey(timeline.header(), view.window)
  while timeline.next() is some(event) { survey.apply(event) }
  is_damaged = timeline.damage is not none
  print(report.report(view.labels, survey, is_damaged, shows_window: view.is_window_given))
}

fn print_periods(edit timeline: Timeline, view: View, length: periods.Length) {
  with_output(add => {
    add(listing.period_heading())
    periods.each_period(edit timeline, view.window, length, period => {
      add(listing.period_line(view.labels, period))
    })
  })
}

fn print_stretches(edit timeline: Timeline, view: View, minimum: Time) {
  with_output(add => {
    add(listing.stretch_heading())
    folding.each_line(edit timeline, view.labels, view.window, minimum, line => {
      add(listing.stretch_line(line))
    })
  })
}

fn print_events(edit timeline: Timeline, view: View) {
  with_output(add => {
    var state = WatchState()
    while timeline.next() is some(event) {
      if view.window.meets(event.at, event.until) {
        add(listing.event_line(view.labels, state, event))
      }

      state.apply(event.change)
    }
  })
}

fn print_comparison(bytes: [u8]) {
  match compare.compare(bytes) {
    :same(records, damage) => {
      print("Both readers give the same {records.with_noun("event", "events")}.\n")
      if damage is some(found) { fail Failure.damaged(found) }
    }
    :different(records, new_reading, old_reading) => {
      print("The readers differ after {records.with_noun("event", "events")}.\n")
      print("new: {new_reading}\nold: {old_reading}\n")
      fail Failure.readers_differ
    }
  }
}

fn save_demo(path: Path, hours: demo.Hours) {
  bytes = demo.record(hours) catch _ { panic("the demo's watch keeps to the format") }
  io.save_new(path, bytes) catch e { fail Failure.file_failed("{e}") }
}

fn run(command: Command) {
  // A command that reads a trace only succeeds once it has read all of a whole one.
  claim if succeeds and command is not :demo(_, _) {
    Reader.next returned :finished and any read_trace(_) returned bytes { is_whole(bytes) }
  }

  match command {
    :report(file, edges) => show_trace(file, edges, print_report)
    :periods(file, edges, options) => show_trace(file, edges, (edit timeline, view) => {
      print_periods(edit timeline, view, options.length.micros)
    })
    :stretches(file, edges, options) => show_trace(file, edges, (edit timeline, view) => {
      print_stretches(edit timeline, view, options.minimum?.micros else 0)
    })
    :events(file, edges) => show_trace(file, edges, print_events)
    :compare(file) => print_comparison(read_trace(file))
    :demo(file, options) => save_demo(file.path(), options.hours)
  }
}

fn report_error(exit_code: u8, message: Str) -> u8 {
  io.report(exit_code, "watchtrace: {system.unquoted_line(message)}")
}

fn report_damage(damage: Damage) -> u8 {
  report_error(1, "byte {damage.offset}: {damage.problem.message}")
}

fn report_failure(failure: Failure) -> u8 {
  match failure {
    :damaged(damage) => report_damage(damage)
    :starts_past_end(length, damage) => {
      code = report_error(2, "--from is past the end: what can be read lasts {seconds(length)} s")
      if damage is some(found) { report_damage(found) } else { code }
    }
    :file_failed(message) => report_error(2, message)
    :output_lost(message) => report_error(3, "the output is incomplete: {message}")
    :readers_differ => 4
  }
}

fn main() -> u8 {
  claim if run failed _ { result != 0 }
  claim run called or cli.report called or print_help called
  claim after cli.read(_, _, _, _, _) returned _ { run called }

  // All output goes through io.with_stdout, which notices if it's lost. So cli can't print help.
  claim never uses Stdout except [io.with_stdout, cli.read, cli.report]
  claim before cli.read(prints_help: prints_help) { not prints_help }
  claim before cli.report(stop) { stop.reason is not :help }
  claim if io.with_stdout failed _ { result == 3 }

  command = cli.read<Command>("watchtrace", prints_help: false) catch stop {
    if stop.reason is not :help { return cli.report(stop) }
    print_help(stop.help) catch failure { return report_failure(failure) }
    return 0
  }

  run(command) catch failure { return report_failure(failure) }
  0
}
