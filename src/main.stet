// The command line. Only this module reads or prints.
must only panic explicitly

import cli
import io
import system
import ./codes
import ./diagnosis
import ./exercise { Exercise }
import ./feedback
import ./heap { Image }
import ./mistakes { Mistake, MistakeSet, in_list_order, no_mistakes, sets_of_size }
import ./names { BadName }
import ./search
import ./sheet
import ./slips
import ./solution
import ./submission { Submission }
import ./unreadable { Unreadable }

// Makes pencil-and-paper allocator exercises, and diagnoses wrong answers.
type Command =
  | new(NewOptions)  // print a fresh exercise sheet
  | show(code: Text)  // print a sheet again
  | check(code: Text, file: cli.File?)  // mark the rows or the sheet in FILE, or on standard input
  | key(code: Text, KeyOptions)  // print the worked solution, and each tested mistake's answer
  | mistakes  // list the mistakes that can be tested and diagnosed

data NewOptions {
  // a mistake to test, or a combination such as no-padding+stale-tags; repeat it for more, or leave
  // it out for all ten mistakes
  wanted: List<Text>,
  seed: u64?,  // make the same exercise each time
}

data KeyOptions {
  // a mistake or a combination to list; repeat it for more, or leave it out for each single mistake
  // that's tested
  wanted: List<Text>,
}

Command is cli.Cli
NewOptions is cli.Cli { wanted as "-t --test MISTAKE" }
KeyOptions is cli.Cli { wanted as "-t --test MISTAKE" }

type Refusal = bad_code | search_gave_up | not_tested(MistakeSet)

fn Refusal.message(self) -> Text {
  match self {
    :bad_code => "that isn't an exercise's code; compare it with the sheet"
    :search_gave_up => "the search found no exercise; try another seed"
    :not_tested(made) => "this exercise doesn't test {made.label()}"
  }
}

fn read_names(typed: [Text]) -> List<MistakeSet> { typed.map(name => names.parse(name)) }

fn invent(named: [MistakeSet], chosen_seed: u64?) -> Exercise {
  // The exercise suits each mistake or combination that was named, or every single mistake if none
  // was.
  claim if succeeds {
    every made: MistakeSet {
      if named.has(made) or (named.is_empty() and made.size() == 1) {
        result.tests(made) and every way in made.ways() { search.is_smooth(result, made, way) }
      }
    }
  }

  claim if succeeds {
    search.is_smooth(result, no_mistakes, :in_turn) and slips.has_safe_code(result)
  }

  wanted = if named.is_empty() { sets_of_size(1) } else { named }
  seed = chosen_seed else Random.bytes(8).load_le64(0)
  search.find_exercise(wanted, seed) else fail Refusal.search_gave_up
}

fn list_for_key(exercise: Exercise, named: [MistakeSet]) -> List<MistakeSet> {
  claim fails == any made in named { not exercise.tests(made) }
  claim if succeeds {
    every made: MistakeSet {
      result.has(made)
        == (named.has(made) or (named.is_empty() and made.size() == 1 and exercise.tests(made)))
    }
  }

  if named.is_empty() { return exercise.tested_mistakes() }
  listed = in_list_order(named)
  for made in listed {
    if not exercise.tests(made) { fail Refusal.not_tested(made) }
  }

  listed
}

fn look_up(code: Str) -> Exercise { codes.decode(code) else fail Refusal.bad_code }

fn read_answer(file: Path?, exercise: Exercise) -> Image {
  if file is none and Terminal.is_terminal(:input) {
    io.print_error("Type your rows, and then press Ctrl-D on a line of its own.")
  }

  var answer = Submission(exercise)
  io.reader_or_stdin(file).each_line(line => answer.add_lines(line))
  answer.finish()
}

// Prints the feedback, and returns the exit code.
fn mark(exercise: Exercise, bytes: Image) -> u8 {
  claim result == if bytes == exercise.answer(no_mistakes) { 0 } else { 1 }

  verdict = diagnosis.diagnose(exercise, bytes)
  Console.print(feedback.report(exercise, bytes, verdict))
  if verdict is :right { 0 } else { 1 }
}

fn run(command: Command) -> u8 {
  match command {
    :new(options) => Console.print(sheet.page(invent(read_names(options.wanted), options.seed)))
    :show(code) => Console.print(sheet.page(look_up(code)))
    :check(code, file) => {
      exercise = look_up(code)
      return mark(exercise, read_answer(file?.path(), exercise))
    }
    :key(code, options) => {
      exercise = look_up(code)
      Console.print(solution.key(exercise, list_for_key(exercise, read_names(options.wanted))))
    }
    :mistakes => for mistake in Mistake.all {
      Console.print("{mistake.label().pad_end(19)}{mistake.habit}")
    }
  }

  0
}

fn main() -> u8 {
  // Exit codes 0 and 1 mean that all of the output was written.
  claim if result <= 1 {
    after Console.print(_) returned _ { Stdout.flush returned :done }
  }

  // There's no other way to print, apart from the help, whose loss the runtime reports.
  claim never uses Stdout except [Console.print, Stdout.flush, cli.read, cli.report]

  command = cli.read<Command>("heapquiz") catch e { return cli.report(e) }
  exit_code = run(command) catch failure {
    reason: LogLine = match failure {
      Refusal(refusal) => system.unquoted_line(refusal.message())
      BadName(name) => system.unquoted_line(name.message())
      Unreadable(answer) => system.unquoted_line(answer.message())
      io.Error(error) => "{error}"
    }

    return io.report(2, "heapquiz: {reason}")
  }

  // The runtime only reports lost output if the exit code is 0. These are its code and its words.
  if Stdout.flush() is :done { return exit_code }
  io.report(101, "The program couldn't write its standard output.")
}
