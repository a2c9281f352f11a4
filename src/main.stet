// The command line. Only this module reads or prints.
import cli
import io
import ./codes
import ./exercise { Exercise }
import ./mistakes { Mistake }
import ./search
import ./sheet
import ./solution

// Makes pencil-and-paper allocator exercises, and diagnoses wrong answers.
type Command =
  | new(NewOptions)   // print a fresh exercise sheet
  | show(code: Text)  // print a sheet again
  | key(code: Text)   // print the worked solution, and each tested mistake's answer
  | mistakes          // list the mistakes that can be tested and diagnosed

data NewOptions {
  wanted: List<Mistake>,  // a mistake to test; repeat it for more, or leave it out for all
  seed: u64?,             // make the same exercise each time
}

Command is cli.Cli
NewOptions is cli.Cli { wanted as "-t --test MISTAKE" }

type Failure = bad_code | search_gave_up

fn invent(options: NewOptions) -> Exercise {
  wanted = if options.wanted.is_empty() { Mistake.all[..] } else { options.wanted[..] }
  seed = options.seed else Random.bytes(8).load_le64(0)
  search.find_exercise(wanted, seed) else fail Failure.search_gave_up
}

fn look_up(code: Str) -> Exercise { codes.decode(code) else fail Failure.bad_code }

fn run(command: Command) -> u8 {
  match command {
    :new(options) => Console.print(sheet.page(invent(options)))
    :show(code) => Console.print(sheet.page(look_up(code)))
    :key(code) => Console.print(solution.key(look_up(code)))
    :mistakes => for mistake in Mistake.all {
      Console.print("{mistake.label().pad_end(19)}{mistake.habit}")
    }
  }

  0
}

fn main() -> u8 {
  command = cli.read<Command>("heapquiz") catch e { return cli.report(e) }
  run(command) catch failure {
    match failure {
      :bad_code =>
        io.report(2, "heapquiz: that isn't an exercise's code; compare it with the sheet")
      :search_gave_up => io.report(2, "heapquiz: the search found no exercise; try another seed")
    }
  }
}
